.top-bar {
  display: flex;
  flex-wrap: wrap;
  gap: 0 2.5rem;
  align-items: center;
  padding: 0 1rem 0 1.25rem;
  border-bottom: 1px solid var(--border);
  background: var(--paper);
}

/* The name is underlined as two overlapping passages would be. */
h1 {
  margin: 0.7rem 0; padding-bottom: 6px; font: 600 1.15rem/1.2 var(--font-serif); white-space: nowrap;
  background:
    linear-gradient(oklch(0.64 0.15 250) 0 0) left bottom 3px / 74% 2px no-repeat,
    linear-gradient(oklch(0.68 0.15 55) 0 0) right bottom / 57% 2px no-repeat;
}

.top-bar :global([role="tablist"]) { align-self: stretch; border: 0; box-shadow: none; }
.top-bar :global([role="tab"]) { height: auto; min-height: 2.5rem; }
.tools { --gap: 0.25rem; flex-wrap: nowrap; margin-inline-start: auto; }

@media (max-width: 56rem) {
  .top-bar { gap: 0; padding: 0 0.25rem 0 0.9rem; }
  h1 { font-size: 1rem; }
  .tools { --gap: 0; }
  .top-bar :global([role="tablist"]) { order: 1; width: 100%; }
}

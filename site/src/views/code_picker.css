.code-picker { display: grid; grid-template-columns: minmax(0, 1fr); gap: 0.3rem; }

.code-picker :global([role="listbox"]) {
  align-content: start;
  width: 100%;
  min-width: 0;
  height: 9.6rem;
  margin: 0;
  padding: 0;
  overflow: auto;
}

.code-picker :global([role="option"]) { min-height: 1.75rem; padding-block: 0.15rem; }
small { font-size: 0.74rem; color: var(--muted-foreground); }

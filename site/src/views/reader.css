.reader { container-type: inline-size; }
.turn { margin-bottom: 1.1rem; outline: none; }
.turn.uncounted { margin-bottom: 0.5rem; color: var(--muted-foreground); }
.turn.uncounted :global(.words) { font-style: italic; }

/* A passage passes through these words without counting them. */
.turn.uncounted :global(.stripe) { border-bottom-style: dotted; background: none; }

.code-selection {
  position: fixed;
  bottom: 1.5rem;
  left: 50%;
  translate: -50%;
  box-shadow: 0 6px 20px #0004;
  user-select: none;
}

article { display: flow-root; }

@container (min-width: 36rem) {
  .turn { margin-inline-end: 11rem; }
}

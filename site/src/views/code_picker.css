.code-picker { display: grid; gap: 0.3rem; }
.code-picker :global([role="listbox"]) { max-height: 9.6rem; margin: 0; padding: 0; overflow: auto; }
.code-picker :global([role="option"]) { min-height: 1.75rem; padding-block: 0.15rem; }
small { font-size: 0.74rem; color: var(--muted-foreground); }

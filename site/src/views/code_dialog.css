.swatch {
  width: 1.75rem;
  height: 1.75rem;
  min-height: 0;
  border-radius: 50%;
  background: var(--code-line);
}

.swatch[aria-pressed="true"] { box-shadow: 0 0 0 2px var(--popover), 0 0 0 4px var(--code-line); }

.colored { color: var(--code-ink); box-shadow: inset 0 -3px var(--code-line); }

.nested {
  display: block;
  height: 1.42rem;
  border-radius: 4px;
  background: repeating-linear-gradient(-45deg, var(--accent) 0 1px, transparent 0 4px);
}

.findings {
  display: flex;
  flex-direction: column;
  gap: 0.75rem;
  max-width: none;
  max-height: calc(100% - 2.5rem);
  padding: 1.5rem;
}

.findings > :global(header) { margin: 0; }
.details { display: block; padding: 1.5rem 1.25rem; }
.theme-cell { display: flex; gap: 0.45rem; align-items: center; font-weight: 400; }
.theme-cell.top { font-weight: 650; }
.theme-cell:hover { text-decoration: underline; }

.theme-name {
  max-width: min(16rem, 30vw);
  overflow: hidden;
  white-space: nowrap;
  text-overflow: ellipsis;
}

.heat, .nothing {
  display: grid;
  place-content: center;
  width: 100%;
  min-width: 1.6rem;
  height: 1.42rem;
  min-height: 0;
  font-size: 0.82rem;
}

.nothing { color: var(--input); }

.heat {
  border-radius: 4px;
  font-weight: 650;
  color: var(--foreground);
  background: color-mix(in oklab, light-dark(oklch(0.72 0.14 var(--hue)), oklch(0.5 0.12 var(--hue))) var(--heat), var(--code-tint));
}

.heat:hover, .heat[aria-pressed="true"] { box-shadow: inset 0 0 0 2px var(--foreground); }

.square-header {
  width: 5.5rem;
  padding: 0.3rem 0.2rem;
  text-align: center;
  vertical-align: bottom;
}

.square-header span {
  display: inline-block;
  max-inline-size: 7.5rem;
  overflow: hidden;
  text-overflow: ellipsis;
  vertical-align: bottom;
}

.upright { width: 2.75rem; }
.upright span { writing-mode: vertical-rl; rotate: 180deg; }

@media (max-width: 56rem) {
  .findings { max-height: none; padding: 1rem; }
}

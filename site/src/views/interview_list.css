ul { display: grid; gap: 2px; margin: 0; padding: 0; list-style: none; }

li button {
  display: grid;
  grid-template-columns: 100%;
  gap: 0.15rem;
  width: 100%;
  padding: 0.55rem 0.6rem 0.7rem;
  border-radius: 6px;
  text-align: start;
}

li button:hover { background: var(--secondary); }

li button[aria-current] {
  background: var(--paper);
  box-shadow: 0 0 0 1px var(--border), 0 2px 6px -3px #0004;
}

strong { font-weight: 600; overflow-wrap: anywhere; }
small { color: var(--muted-foreground); }

.barcode {
  width: 100%;
  height: 6px;
  margin-top: 0.2rem;
  border-radius: 2px;
  background: var(--accent);
}

.barcode rect { fill: var(--code-line); opacity: 0.75; }
input { flex: none; width: 100%; }

@media (max-width: 56rem) {
  ul {
    flex: none;
    grid-auto-columns: 11.5rem;
    grid-auto-flow: column;
    padding: 2px;
    overflow-x: auto;
  }

  strong { overflow: hidden; white-space: nowrap; text-overflow: ellipsis; }
}

.code-memos { display: grid; gap: 0.4rem; margin-top: 1.25rem; }

.slip {
  display: grid;
  grid-template-columns: minmax(0, 1fr) auto;
  align-items: start;
  padding: 0.3rem;
  border-radius: 4px;
  background: light-dark(#fdf4d3, #35301d);
}

.on-slip {
  width: 100%;
  min-height: 0;
  padding: 0.25rem 0.5rem;
  border: 0;
  background: none;
  box-shadow: none;
  resize: none;
}

.slip small { padding: 0 0.5rem 0.2rem; color: var(--muted-foreground); }
.add { justify-self: start; }

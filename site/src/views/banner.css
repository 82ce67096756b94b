.banner {
  margin: 0;
  padding: 0.3rem 1.25rem;
  border-bottom: 1px solid var(--border);
  font-size: 0.82rem;
  text-align: center;
  background: var(--selected);
}

.urgent { font-weight: 600; color: var(--destructive); background: var(--destructive-soft); }
button { font: inherit; }

.banner {
  margin: 0;
  padding: 0.3rem 1.25rem;
  border-bottom: 1px solid var(--border);
  font-size: 0.82rem;
  text-align: center;
  background: var(--selected);
}

.urgent { font-weight: 600; color: var(--destructive); background: var(--destructive-soft); }
button { font: inherit; }
.stack { --gap: 0.4rem; padding-block: 0.6rem; }
.stack p { max-width: none; margin: 0; }
.row { gap: 0.4rem 1rem; justify-content: center; }

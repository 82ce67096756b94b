.theme { border-top: 4px solid var(--code-line); }
.tools { --gap: 0.35rem; }
.reach { margin: 0 0 0.6rem; font-size: 1rem; }
.roll { display: flex; flex-wrap: wrap; gap: 0.3rem; margin: 0; padding: 0; list-style: none; }

.roll li {
  margin: 0;
  padding: 0.15rem 0.7rem;
  border: 1px dashed var(--input);
  border-radius: 1rem;
  font-size: 0.82rem;
  color: var(--muted-foreground);
}

.roll li.raised {
  border: 1px solid var(--code-line);
  font-weight: 600;
  color: var(--code-ink);
  background: var(--code-tint);
}

.quotes-heading {
  justify-content: space-between;
  margin: 2rem 0 0.75rem;
  padding-bottom: 0.4rem;
  border-bottom: 1px solid var(--border);
}

.speaker-quotes { margin-top: 1.25rem; }
h4 { display: flex; gap: 0.5rem; align-items: center; margin: 0; font-size: 0.95rem; }
.context { color: var(--muted-foreground); }

.memo {
  margin: 0.35rem 0 0;
  font-size: 0.84rem;
  font-style: italic;
  white-space: pre-wrap;
  color: var(--muted-foreground);
}

.source {
  margin-inline-start: auto;
  font-size: 0.78rem;
  text-decoration: none;
  color: var(--muted-foreground);
}

.source:hover { color: var(--primary-text); }

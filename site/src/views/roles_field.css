fieldset { min-width: 0; }
ul { display: grid; gap: 0.6rem; margin: 0; padding: 0; list-style: none; }

li {
  display: grid;
  grid-template-columns: minmax(0, 1fr) 9rem 11rem;
  gap: 0.25rem 0.6rem;
  align-items: center;
}

select, input { width: 100%; min-width: 0; }
.sample { display: grid; }

.sample small {
  overflow: hidden;
  white-space: nowrap;
  text-overflow: ellipsis;
  color: var(--muted-foreground);
}

.same-person { grid-column: 1 / -1; }

@media (max-width: 48rem) {
  li { grid-template-columns: 1fr 1fr; }
  .sample { grid-column: 1 / -1; }
}

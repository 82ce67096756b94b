.sorting-table[open] {
  display: flex;
  flex-direction: column;
  gap: 1rem;
  width: min(76rem, 100vw - 1.5rem);
  max-width: none;
  height: min(50rem, 100dvh - 1.5rem);
  max-height: none;
}

.sorting-table > * { margin: 0; }
.heading { display: flex; gap: 1rem; align-items: start; justify-content: space-between; }
.heading button { flex: none; }
.piles { display: flex; flex: 1; gap: 0.75rem; min-height: 0; overflow-x: auto; }

.pile {
  display: flex;
  flex: 1 0 15rem;
  flex-direction: column;
  min-width: 0;
  border-radius: 8px;
  background: var(--desktop);
}

.pile-heading {
  display: flex;
  gap: 0.5rem;
  align-items: center;
  min-height: 3.2rem;
  padding: 0.5rem 0.7rem;
}

.pile-heading :is(input, strong) { flex: 1; min-width: 0; }
.cards { flex: 1; margin: 0; padding: 0.1rem 0.7rem 0.7rem; overflow-y: auto; }
.passage-card { display: grid; flex: 1; gap: 0.5rem; }
.passage-card p { margin: 0; font: 1rem/1.45 var(--font-serif); overflow-wrap: anywhere; }
.passage-card small { font: 0.78rem var(--font-sans); color: var(--muted-foreground); }
.senders { --gap: 0.25rem; }
footer { flex-wrap: wrap; align-items: center; }

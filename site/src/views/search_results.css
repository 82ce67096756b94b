p { margin: 0 0.5rem; font-size: 0.8rem; }
ul { margin: 0; padding: 0; list-style: none; }
button { display: block; width: 100%; padding: 0.5rem; border-radius: 6px; text-align: start; }
button:hover { background: var(--secondary); }
small { display: block; font-weight: 650; }
span { font: 0.95rem/1.35 var(--font-serif); }
mark { padding: 0; color: inherit; background: var(--highlighter); }

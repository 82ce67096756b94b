.place { width: min(14rem, 30vw); font-size: 0.85rem; font-weight: 400; }
.place, .around { white-space: normal; overflow-wrap: anywhere; }
.around { font: 0.95rem/1.35 var(--font-serif); }
mark { padding: 0; color: inherit; background: var(--highlighter); }

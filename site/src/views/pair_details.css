.ranking { margin: 0.6rem -0.4rem 1.25rem; padding: 0; list-style: none; }
.ranking li { margin: 0; }

.ranking button {
  display: flex;
  gap: 0.5rem;
  justify-content: space-between;
  width: 100%;
  padding: 0.3rem 0.4rem;
  border-radius: 6px;
  text-align: start;
}

.ranking button:is(:hover, [aria-pressed="true"]) { background: var(--accent); }
.ranking small { flex: none; }
h3 { margin: 0; padding-top: 1.25rem; border-top: 1px solid var(--border); }
h3 :global(.code-chip) { font-size: 0.95rem; }
p { margin: 0.5rem 0; }
.quote { margin: 1rem 0 1.25rem; padding: 0; border: 0; }
.quote blockquote { line-height: 1.8; }

section { --gap: 0.5rem; width: min(19.5rem, 100vw - 2.5rem); }
.credit { margin: 0; font-size: 0.82rem; }
.applied { --gap: 0.25rem; min-height: 1.5rem; }
.applied :global(svg) { width: 0.8rem; height: 0.8rem; margin-inline-start: 0.25rem; }
section :global(textarea) { min-height: 2.2rem; max-height: 7rem; }
footer { display: flex; gap: 0.1rem; }
footer .end { margin-inline-start: auto; }

@import "stet/look";

@palette { color: #9a4a2b; gray: warm; buttons: ink }

/* This sheet has the frame, what several screens share, and changes to Stet's own parts. The rest
   is beside each view. */
:root {
  --font-serif: "Iowan Old Style", Charter, "Sitka Text", Georgia, "Liberation Serif", serif;
  --desktop: light-dark(#f3eee5, #171513);
  --paper: light-dark(#fffdf9, #221f1c);
  --highlighter: light-dark(#ffe9a0, #5c4a12);
  --panel: light-dark(#faf7f1, #1c1a17);
}

/* An element gets a code's colors by setting --hue. */
* {
  --code-line: light-dark(oklch(0.64 0.15 var(--hue)), oklch(0.72 0.13 var(--hue)));
  --code-tint: light-dark(oklch(0.94 0.04 var(--hue)), oklch(0.33 0.055 var(--hue)));
  --code-ink: light-dark(oklch(0.4 0.11 var(--hue)), oklch(0.88 0.07 var(--hue)));
}

.desk {
  display: grid;
  grid-template: auto auto minmax(0, 1fr) / minmax(0, 1fr);
  height: 100dvh;
  background: var(--desktop);
}

.screen { height: 100%; margin: 0; padding: 0; }
.screen .empty { padding-block: 22vh; }
.screen .empty h2 { font: 600 1.75rem/1.2 var(--font-serif); }

.sidebar {
  display: flex;
  flex-direction: column;
  gap: 0.6rem;
  height: 100%;
  padding: 0.9rem 0.75rem;
  overflow: auto;
  background: var(--panel);
}

.sidebar > header {
  display: flex;
  align-items: center;
  justify-content: space-between;
  min-height: 2rem;
  padding-inline-start: 0.5rem;
}

.sidebar h2, .eyebrow {
  margin: 0;
  font-size: 0.75rem;
  font-weight: 650;
  letter-spacing: 0.07em;
  text-transform: uppercase;
  color: var(--muted-foreground);
}

.scroller { position: relative; height: 100%; padding: 0 1.25rem; overflow: auto; }

.sheet-of-paper {
  max-width: 58rem;
  margin: 1.25rem auto;
  padding: 2rem 2rem 3rem;
  border: 1px solid var(--border);
  border-radius: 6px;
  background: var(--paper);
  box-shadow: 0 8px 24px -16px #0005;
}

.sheet-of-paper > header {
  display: flex;
  flex-wrap: wrap;
  gap: 0.75rem;
  align-items: start;
  justify-content: space-between;
  margin-bottom: 1.5rem;
}

.sheet-of-paper > header hgroup { flex: 1 1 14rem; min-width: 0; }
.sheet-of-paper h2 { font: 600 1.75rem/1.2 var(--font-serif); overflow-wrap: anywhere; }

.code-chip {
  display: inline-block;
  max-width: 100%;
  padding: 0.1rem 0.45rem;
  border-inline-start: 3px solid var(--code-line);
  border-radius: 3px;
  font: 550 0.78rem/1.35 var(--font-sans);
  overflow-wrap: anywhere;
  color: var(--code-ink);
  background: var(--code-tint);
}

.dot {
  display: inline-block;
  flex: none;
  width: 0.6rem;
  height: 0.6rem;
  border-radius: 50%;
  background: var(--code-line);
}

.quote {
  margin: 0.75rem 0 1rem 0.8rem;
  padding-inline-start: 1.2rem;
  border-inline-start: 2px solid var(--border);
}

.quote blockquote {
  margin: 0;
  padding: 0;
  border: 0;
  font: 1.08rem/1.55 var(--font-serif);
  white-space: pre-wrap;
  overflow-wrap: anywhere;
  color: var(--foreground);
}

.quote figcaption {
  display: flex;
  flex-wrap: wrap;
  gap: 0.25rem;
  align-items: center;
  margin-top: 0.45rem;
}

.floating-panel.passage-editor {
  padding: 0.75rem;
  overflow: auto;
  border: 1px solid var(--border);
  border-radius: 10px;
  color: var(--foreground);
  background: var(--popover);
  box-shadow: 0 12px 40px -8px #0005;
}

dialog.roomy { width: min(44rem, 100vw - 1.5rem); max-width: none; }
dialog form { max-width: none; }
dialog footer .aside { margin-inline-end: auto; }

.matrix { --row-background: var(--paper); min-height: 0; border: 0; background: none; }

/* A long data table gives its columns one width, but these have to be as narrow as their squares. */
.matrix table { min-width: 0 !important; table-layout: auto !important; }
.matrix tbody :is(td, th) { height: auto; padding-block: 1px; border: 0; }
.matrix thead th { vertical-align: bottom; background: var(--paper); }
.matrix thead th:first-child { box-shadow: -1rem 0 var(--paper); }
.matrix td.square { padding: 1px; }

/* On a narrow screen the panes stack, and the whole page scrolls. */
@media (max-width: 56rem) {
  .desk { display: block; height: auto; min-height: 100dvh; }
  .side-by-side { display: block !important; height: auto; }
  .side-by-side > * { width: auto !important; min-width: 0 !important; max-width: none !important; }
  .side-by-side > [role="separator"] { display: none; }
  .sidebar:not(.details) { max-height: 17rem; border-block: 1px solid var(--border); }
  .scroller { padding: 0 0.5rem; }
  .sheet-of-paper { margin-block: 0.6rem; padding: 1.1rem 1rem; }
  .matrix { max-height: 80dvh; }
}

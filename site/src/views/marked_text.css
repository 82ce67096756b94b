.words {
  position: relative;
  margin: 0;
  font: 1.1rem/1.95 var(--font-serif);
  white-space: pre-wrap;
  overflow-wrap: anywhere;
}

/* Four lanes fit between two lines. */
.stripe {
  padding-bottom: calc(mod(var(--lane), 4) * 3px);
  border-bottom: 2px solid var(--code-line);
  background: oklch(0.72 0.14 var(--hue) / 0.11) content-box;
}
.stripe.uncoded { border-bottom-color: var(--input); background: none; }

.run:has(.stripe) { cursor: pointer; }
.run.lit, .words ::selection { color: var(--foreground); background: var(--highlighter); }

/* This spans the open passage's last line, so that the editor sits beside the words and not on them. */
#open-line { position: absolute; inset-inline: 0; height: 1lh; pointer-events: none; }

.margin-note {
  display: inline-flex;
  flex-wrap: wrap;
  gap: 3px;
  justify-content: start;
  margin-inline-end: 0.3rem;
  text-align: start;
  white-space: normal;
  user-select: none;
}

.memo { display: none; }

/* Where there's room, a note floats into the margin beside its passage's first line. */
@container (min-width: 36rem) {
  .margin-note {
    float: inline-end;
    clear: inline-end;
    width: 10.25rem;
    margin-block: 0.4rem 0;
    margin-inline: 0 -11.75rem;
  }

  .memo-sign { display: none; }

  .memo {
    display: -webkit-box;
    width: 100%;
    overflow: hidden;
    font: italic 0.76rem/1.35 var(--font-sans);
    color: var(--muted-foreground);
    -webkit-box-orient: vertical;
    -webkit-line-clamp: 3;
  }
}

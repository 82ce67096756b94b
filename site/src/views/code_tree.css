.code-tree { flex: 1; min-height: 0; border: 0; background: none; }
p { margin: 0 0.5rem; font-size: 0.78rem; color: var(--muted-foreground); }
.code-label { display: flex; flex: 1; gap: 0.45rem; align-items: center; min-width: 0; }
.code-label.top { font-weight: 650; }
.name { flex: 1; overflow: hidden; text-overflow: ellipsis; }

.share {
  flex: none;
  width: 2.2rem;
  height: 6px;
  border-radius: 3px;
  background: linear-gradient(to right, var(--code-line) var(--share), var(--code-tint) 0);
}

.count { min-width: 2ch; font-size: 0.8rem; text-align: end; font-variant-numeric: tabular-nums; }

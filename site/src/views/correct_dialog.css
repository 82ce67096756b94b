blockquote, textarea { max-height: 28dvh; font: 1.05rem/1.5 var(--font-serif); }
blockquote { overflow: auto; white-space: pre-wrap; overflow-wrap: anywhere; }

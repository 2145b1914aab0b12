.corrections { width: min(44rem, 100vw - 2rem); max-width: none; }

.requests { max-height: 60dvh; margin: 0; padding: 0; overflow-y: auto; list-style: none; }
.correction { display: grid; gap: 0.2rem; margin: 0; padding: 0.7rem 0; border-top: 1px solid var(--border); overflow-wrap: anywhere; }
.correction p { margin: 0; }

header { display: flex; align-items: center; justify-content: space-between; gap: 0.5rem; }
h3 { flex: 1; margin: 0; font-size: 1rem; }
q, .lines { font: 1.1rem var(--font-book); quotes: none; }
.note { font-weight: 600; }
.lines { margin: 0; padding: 0.5rem 0.7rem 0.5rem 2.4rem; border-radius: var(--radius); background: var(--muted); }
.lines li { margin: 0; }
.lines li::marker { color: var(--muted-foreground); font: 0.75rem var(--font-sans); }

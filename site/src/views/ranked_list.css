aside { display: flex; flex-direction: column; min-height: 0; border-left: 1px solid var(--border); }

.kinds { display: grid; grid-template-columns: repeat(4, 1fr); border-bottom: 1px solid var(--border); }
.kind { display: grid; gap: 0.1rem; padding: 0.45rem 0 0.4rem; border-radius: 0; text-align: center; justify-content: center; }
.kind:hover { background: var(--muted); }
.kind b { color: var(--muted-foreground); font: 1.35rem/1 var(--font-heading); text-decoration: line-through; }
.kind span { color: var(--muted-foreground); font-size: 0.6875rem; white-space: nowrap; }
.kind[aria-pressed="true"] { box-shadow: inset 0 -2px var(--kind-color); }
.kind[aria-pressed="true"] b { color: var(--kind-color); text-decoration: none; }

header { display: flex; align-items: baseline; justify-content: space-between; gap: 0.5rem; padding: 0.7rem 0.9rem 0.5rem; }
h2 { margin: 0; font-size: 1.2rem; }
.progress { margin: 0; color: var(--muted-foreground); font-size: 0.75rem; }
.empty { margin: 0.9rem; }

ol { flex: 1; min-height: 0; margin: 0; padding: 0; overflow-y: auto; list-style: none; }

.entry {
  position: relative;
  display: grid;
  grid-template-columns: minmax(0, 1fr) auto auto;
  align-items: center;
  gap: 0.15rem 0.6rem;
  margin: 0;
  padding: 0.55rem 0.9rem;
  border-top: 1px solid var(--border);
}
.entry:hover { background: var(--muted); }
.entry.selected { background: light-dark(#fbf0c8, #3d3620); }
.entry.ticked .opening > *, .entry.ticked .fault { opacity: 0.55; }
.entry.ticked q { text-decoration: line-through; }

/* The opening words' button covers the whole card, and the other controls sit above it. */
.opening { display: grid; grid-template-columns: 1.6rem minmax(0, 1fr) auto; align-items: baseline; gap: 0.3rem; }
.opening::after { content: ""; position: absolute; inset: 0; }
.entry input, .ask, .faults > * { position: relative; }

.rank { color: var(--muted-foreground); font-weight: 600; font-size: 0.8125rem; }
q { overflow: hidden; font: 1rem var(--font-book); quotes: none; text-overflow: ellipsis; white-space: nowrap; }
.points { color: var(--muted-foreground); font-size: 0.75rem; white-space: nowrap; }

.faults { display: grid; grid-template-columns: minmax(0, 1fr); grid-column: 1 / -1; justify-items: start; padding-left: 1.9rem; }
.fault { display: flex; width: auto; gap: 0.4rem; padding: 0.12rem 0; font-size: 0.8125rem; }
.fault:hover .where { text-decoration: underline; }
.what { min-width: 6.4rem; color: var(--kind-color); font-weight: 600; }
.try { margin-top: 0.35rem; border: 1px solid var(--border); background: var(--background); }

.ask { min-height: 1.6rem; padding: 0 0.45rem; font-size: 0.75rem; }
.ask[aria-pressed="true"] { border-color: var(--foreground); background: var(--foreground); color: var(--background); }
.request { display: flex; align-items: center; gap: 0.5rem; width: 100%; margin-top: 0.3rem; }
.request input { flex: 1; min-width: 0; min-height: 1.9rem; padding-block: 0; }
.verdict { display: flex; align-items: center; gap: 0.6rem; margin-bottom: 0.15rem; }
.verdict .link { color: var(--muted-foreground); font-size: 0.75rem; }

.settings { display: grid; grid-template-columns: repeat(auto-fit, minmax(min(20rem, 100%), 1fr)); gap: 0 1.25rem; }
figure { display: grid; grid-row: span 2; grid-template-rows: subgrid; align-items: start; margin: 0; }
figcaption { display: flex; gap: 0.6rem; margin: 0; padding: 0.4rem 0; color: var(--foreground); font-size: 0.875rem; }
figcaption b { flex: none; }
figcaption span { color: var(--muted-foreground); }
.empty { grid-row: span 2; }

svg { display: block; width: 100%; }
.galley { border: 1px solid var(--border); border-radius: 3px; background: var(--paper); }
.page-turn { stroke: var(--pencil); stroke-dasharray: 4 4; vector-effect: non-scaling-stroke; }
.stretch { fill: var(--pencil); font-size: 720px; }
.stretch.loose { fill: var(--loose); font-weight: 700; }

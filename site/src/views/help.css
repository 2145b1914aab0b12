.help { width: min(54rem, 100vw - 2rem); max-width: none; }

.sides { display: flex; flex-wrap: wrap; align-items: start; gap: 1rem 2.5rem; }
.sides > div { display: grid; flex: 1 1 22rem; gap: 1rem; }
.sides p { margin: 0; }

.faults { display: grid; grid-template-columns: auto 1fr; gap: 0.6rem 1rem; margin: 0; }
dt { color: var(--kind-color); font-weight: 600; }
dd { margin: 0; }
small { display: block; color: var(--muted-foreground); }

h2:focus { outline: none; }
h3 { margin-bottom: 0; font-size: 1.1rem; }

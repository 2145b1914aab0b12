.all { width: min(90rem, 100vw - 2rem); max-width: none; }
.link { color: inherit; font: 1rem var(--font-book); text-align: start; text-decoration-color: var(--border); }
.note { overflow-wrap: anywhere; white-space: normal; }

.all { width: min(62rem, 100vw - 2rem); max-width: none; }
h2 { font: 1.5rem var(--font-heading); letter-spacing: 0; }
.link { color: inherit; font: 1rem var(--font-book); text-align: start; text-decoration-color: var(--border); }

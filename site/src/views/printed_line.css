.type { fill: var(--ink); font-family: var(--font-book); font-kerning: none; text-rendering: geometricPrecision; }

.highlight.loose { fill: var(--loose); opacity: 0.42; }
.highlight.river { fill: var(--river); opacity: 0.55; }
.highlight.hyphens { fill: var(--hyphens); opacity: 0.32; }
.highlight.stranded { fill: var(--stranded); opacity: 0.22; }

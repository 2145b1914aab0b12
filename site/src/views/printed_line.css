.type { fill: var(--ink); font-family: var(--font-book); font-kerning: none; text-rendering: geometricPrecision; }

.mark.loose { fill: var(--loose); opacity: 0.42; }
.mark.river { fill: var(--river); opacity: 0.55; }
.mark.hyphens { fill: var(--hyphens); opacity: 0.32; }
.mark.stranded { fill: var(--stranded); opacity: 0.22; }

.sheet { display: block; width: 100%; height: 100%; overflow: visible; }

.thumbnail { cursor: zoom-in; }
.paper { fill: var(--paper); stroke: rgb(0 0 0 / 0.12); vector-effect: non-scaling-stroke; }
.thumbnail:hover .paper { stroke: var(--foreground); stroke-width: 2; }
.spine { stroke: rgb(0 0 0 / 0.12); vector-effect: non-scaling-stroke; }
text { fill: var(--pencil); font: 2400px var(--font-book); text-anchor: middle; }

.ink { stroke: #a09a8f; stroke-width: 560; }
.ink.slack { stroke: #c4a060; }
.ink.loose { stroke: var(--loose); stroke-width: 800; }
.tiny .ink.loose, .tiny .highlight { stroke-width: 1700; }

.highlight { stroke-width: 1300; }
.highlight.hyphens { stroke: var(--hyphens); }
.highlight.river { stroke: var(--river); }
.highlight.stranded { stroke: var(--stranded); stroke-width: 900; }
.tiny .highlight.stranded { stroke-width: 1700; }

@media (width < 40rem) {
  .sheet { height: auto; }
}

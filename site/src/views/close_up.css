.close-up { display: block; width: 100%; height: 100%; overflow: visible; }
.paper { fill: var(--paper); filter: drop-shadow(0 80px 200px rgb(0 0 0 / 0.25)); }
.page-turn { stroke: var(--pencil); stroke-dasharray: 4 4; vector-effect: non-scaling-stroke; }

.place, .aside { fill: var(--pencil); font-size: 480px; }
.place { text-anchor: end; }
.blank { fill: var(--pencil); font: italic 1000px var(--font-book); text-anchor: middle; }
.average { font-size: 680px; font-weight: 700; }
.gauge text { font-size: 390px; text-anchor: middle; stroke: var(--paper); stroke-width: 140; paint-order: stroke; }

.tight { fill: #4f6784; }
.even { fill: var(--pencil); }
.slack { fill: #966a14; }
.loose { fill: var(--loose); }

@media (width < 40rem) {
  .close-up { height: auto; }
}

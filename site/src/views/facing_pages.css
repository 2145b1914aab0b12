.facing {
  display: grid;
  grid-template: minmax(0, 1fr) / repeat(2, minmax(0, 1fr));
  gap: 1px;
  height: 100%;
  filter: drop-shadow(0 2px 5px rgb(0 0 0 / 0.25));
}

.page { width: 100%; height: 100%; overflow: visible; }
.page.absent { visibility: hidden; }
.paper { fill: var(--paper); }
.folio { fill: var(--ink); font: 1000px var(--font-book); text-anchor: middle; }

.row { cursor: zoom-in; }
.band { fill: transparent; }
/* It only darkens, so that it doesn't hide a drop capital that hangs down from the row above. */
.row.selected .band { fill: #fcf1c7; mix-blend-mode: darken; shape-rendering: crispEdges; }
.row:hover .band { fill: rgb(0 0 0 / 0.05); }
.line-number { fill: var(--pencil); font-size: 720px; text-anchor: end; }

.notes { font-size: 800px; font-weight: 700; }
.loose { fill: var(--loose); }
.hyphens { fill: var(--hyphens); }
.river { fill: var(--river); }
.stranded { fill: var(--stranded); }

/* A phone has no room for two pages abreast. */
@media (width < 40rem) {
  .facing { grid-template: auto / minmax(0, 1fr); gap: 0.5rem; height: auto; }
  .page { height: auto; }
  .page.blank { display: none; }
}

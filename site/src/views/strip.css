.strip {
  --rows: 1.25rem clamp(4rem, 11vh, 8rem) repeat(3, 0.8rem) 1.15rem;
  display: grid;
  grid-template-columns: 5.75rem minmax(0, 1fr);
  padding: 0 1rem 0.25rem 0.25rem;
  background: var(--night);
  color: var(--night-muted);
  font-size: 0.6875rem;
  user-select: none;
}

.axis, .track { display: grid; grid-template-rows: var(--rows); align-items: center; }
.axis { padding-right: 0.5rem; text-align: right; white-space: nowrap; line-height: 1; }
.caption { color: var(--night-text); font-weight: 600; }
.scale { position: relative; height: 100%; }
.scale span { position: absolute; right: 0; translate: 0 -50%; }
.scale .limit { color: var(--loose-bright); }

.track { position: relative; grid-template-columns: minmax(0, 1fr); overflow: hidden; cursor: crosshair; touch-action: pan-y; }
.track svg { width: 100%; height: 100%; }

.chapters, .folios { position: relative; height: 100%; }
.chapters span, .folios span {
  position: absolute;
  inset-block: 0;
  overflow: hidden;
  border-left: 1px solid var(--night-line);
  text-indent: 0.3rem;
  text-overflow: ellipsis;
  white-space: nowrap;
}
.chapters span { color: var(--night-text); font: 0.8rem/1.25rem var(--font-heading); }

.numbers { position: absolute; inset: 1.4rem 0 auto; }
.numbers span { position: absolute; overflow: hidden; color: var(--night-text); text-align: center; white-space: nowrap; }

.bars.tight { fill: #5d6c80; }
.bars.even { fill: #77726a; }
.bars.slack { fill: #a08a5f; }
.bars.loose { fill: var(--loose-bright); }
.veil { fill: var(--night); opacity: 0.5; }
.rule { stroke: var(--night-muted); stroke-width: 1; vector-effect: non-scaling-stroke; opacity: 0.5; }
.rule.limit { stroke: var(--loose-bright); stroke-dasharray: 3 4; opacity: 0.7; }

.lane { border-top: 1px solid var(--night-line); }
.lane path { fill: currentColor; stroke: currentColor; stroke-width: 0.5; vector-effect: non-scaling-stroke; }
.lane.hyphens { color: var(--hyphens-bright); }
.lane.river { color: var(--river-bright); }
.lane.stranded { color: var(--stranded-bright); }

.readout { position: absolute; inset-block: 0; border-left: 1px solid var(--night-text); pointer-events: none; }
.readout p {
  position: absolute;
  top: 0.1rem;
  left: 0.5rem;
  margin: 0;
  padding: 0.25rem 0.5rem;
  border-radius: 4px;
  background: var(--paper);
  color: var(--ink);
  font-size: 0.75rem;
  white-space: nowrap;
}
.readout.flipped p { inset-inline: auto 0.5rem; }
.readout q { display: block; font: 0.875rem var(--font-book); quotes: none; }

.locator {
  position: relative;
  grid-column: 2;
  height: 0.8rem;
  background: linear-gradient(var(--night-line) 0 0) center / 100% 4px no-repeat;
  cursor: ew-resize;
  touch-action: none;
}
.locator span { position: absolute; top: calc(50% - 2px); min-width: 6px; height: 4px; border-radius: 2px; background: var(--night-muted); }

@media (width < 40rem) {
  .strip { grid-template-columns: 4.9rem minmax(0, 1fr); padding-right: 0.5rem; font-size: 0.625rem; }
  .chapters .slim { font-size: 0; }
}

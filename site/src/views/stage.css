.stage { position: relative; min-height: 0; padding: 0.75rem 3rem; background: var(--desk); }
.stage:has(.hint) { padding-bottom: 2.25rem; }
.stage :global(.zoomable-buttons) { flex-direction: column; }
.hint { position: absolute; inset: auto 3rem 0.55rem; margin: 0; font: italic 0.95rem var(--font-heading); text-align: center; }

@media (width < 40rem) {
  .stage, .stage:has(.hint) { padding: 0.5rem 0.5rem 3.25rem; }
  .hint { inset-inline: 0.5rem 8rem; font-size: 0.85rem; text-align: start; }
  .stage :global(.zoomable-buttons) { flex-direction: row; }
}

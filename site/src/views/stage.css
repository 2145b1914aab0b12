.stage { position: relative; min-height: 0; padding: 0.75rem 3rem; background: var(--desk); }
.stage :global(.zoomable-buttons) { flex-direction: column; }

@media (width < 40rem) {
  .stage { padding: 0.5rem 0.5rem 3.25rem; }
  .stage :global(.zoomable-buttons) { flex-direction: row; }
}

.stage { position: relative; min-height: 0; padding: 0.75rem 3.25rem; background: var(--desk); }

@media (width < 40rem) {
  .stage { padding: 0.5rem 0.5rem 3.25rem; }
}

.masthead {
  display: flex;
  flex-wrap: wrap;
  align-items: center;
  gap: 0.25rem 1.25rem;
  padding: 0.5rem 1rem;
  background: var(--night);
  color: var(--night-text);
}
h1 { margin: 0; font-size: 1.35rem; font-weight: 400; letter-spacing: 0; }
.volume { margin: 0; display: flex; flex: 1 1 14rem; align-items: baseline; gap: 0.6rem; min-width: 0; white-space: nowrap; }
.volume cite { overflow: hidden; font: italic 1.05rem var(--font-heading); text-overflow: ellipsis; }
.volume span { color: var(--night-muted); font-size: 0.8125rem; }

.actions { display: flex; flex-wrap: wrap; gap: 0.25rem; }

/* As the screen narrows, the buttons lose their icons, and then the lesser ones show only those. */
@media (74rem <= width < 84rem) {
  .actions :global(button > svg) { display: none; }
}

@media (width < 74rem) {
  .actions :global(.button-words) { position: absolute; width: 1px; height: 1px; overflow: hidden; clip-path: inset(50%); }
}

@media (width < 40rem) {
  .volume { flex-basis: 100%; }
  .open { flex-basis: 100%; }
  .open button { flex: 1; }
}

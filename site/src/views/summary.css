.comparison { display: flex; flex-wrap: wrap; align-items: center; gap: 0.4rem; padding: 0.5rem 0.9rem; border-bottom: 1px solid var(--border); }
.comparison p { flex: 1; min-width: 0; margin: 0; overflow: hidden; color: var(--muted-foreground); font-size: 0.8125rem; text-overflow: ellipsis; white-space: nowrap; }
.narrow[aria-pressed="true"] { border-color: var(--foreground); background: var(--foreground); color: var(--background); }

.counts { display: flex; flex-wrap: wrap; justify-content: space-between; gap: 0.2rem 0.1rem; width: 100%; max-width: 32rem; margin: 0; }
.counts div { display: flex; flex-direction: column-reverse; align-items: center; }
.counts dd { margin: 0; font: 1.1rem var(--font-heading); }
.counts :global(.badge) { padding-inline: 0.2rem; font-size: 0.6875rem; }

.summary { width: min(70rem, 100vw - 2rem); max-width: none; }
.fates { margin-top: 1rem; font-weight: 600; }
.note { overflow-wrap: anywhere; white-space: normal; }

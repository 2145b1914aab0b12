.numbering { width: min(32rem, 100vw - 2rem); max-width: none; }

form { display: flex; flex-flow: row wrap; align-items: end; gap: 0.5rem; }
label { flex: 1 1 7rem; }
input { width: 100%; }
form button { align-self: end; }
.given b { white-space: nowrap; }

.preview { min-height: 1.6em; overflow: hidden; color: var(--muted-foreground); text-overflow: ellipsis; white-space: nowrap; }
q { color: var(--foreground); font: 1.1rem var(--font-book); }

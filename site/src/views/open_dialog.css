.open { width: min(50rem, 100vw - 2rem); max-width: none; }

.ways { display: grid; grid-template-columns: repeat(auto-fit, minmax(min(18rem, 100%), 1fr)); gap: 1.5rem 2rem; }
.way { display: flex; flex-direction: column; gap: 0.6rem; margin: 0; }
.way > * { margin: 0; }
.way > :last-child { align-self: start; margin-top: 0.3rem; }
pre { padding: 0.5rem 0.7rem; }
textarea { flex: 1; min-height: 7rem; field-sizing: fixed; resize: none; font-family: var(--font-book); font-size: 1rem; }

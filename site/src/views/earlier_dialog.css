.earlier { width: min(68rem, 100vw - 2rem); max-width: none; }

h2 :global(.badge) { font-family: var(--font-sans); vertical-align: middle; }
h2:focus { outline: none; }

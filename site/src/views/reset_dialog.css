.reset { width: min(68rem, 100vw - 2rem); max-width: none; }

.advice { flex: 1; align-self: center; margin: 0; min-width: 14rem; }

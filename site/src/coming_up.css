.coming-up { --gap: 0.75rem }
h2 { margin: 0 }

.tile { border: 1px solid var(--border); border-radius: var(--radius); background: var(--card) }
.tile.ticked:has(input) { border-color: var(--primary) }
.tile :global(.needs) { grid-template-columns: repeat(auto-fill, minmax(13rem, 1fr)); padding: 0 1rem 1rem }

/* The whole row is the tick's target. */
.top { display: flex; align-items: center; gap: 0.8rem; width: auto; min-height: 3.6rem; padding: 0.5rem 1rem }
label.top { cursor: pointer }
.top input { flex: none; width: 1.6rem; height: 1.6rem; margin: 0 }
.top strong { flex: 1; font-size: 1.1rem; overflow-wrap: anywhere }

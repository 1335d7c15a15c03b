.leaving { --gap: 0.75rem; overflow-wrap: anywhere }
h2, h3, p { margin: 0 }
h3 { font-size: 1.15rem }

ol, ul { display: grid; gap: 0.75rem; margin: 0; padding: 0; list-style: none }
ol:empty { display: none }
li { margin: 0 }

.step { display: grid; gap: 0.75rem; padding: 1rem 1.15rem }
.done { min-width: 8rem; min-height: 2.9rem }

.moves { gap: 0.35rem }
.moves li { display: flex; gap: 0.6rem; padding: 0.6rem 0.75rem; border-radius: 0.6rem; background: var(--reach-wash) }
.moves :global(svg) { flex: none; margin-top: 0.2rem; color: var(--reach) }
.moves .clearing { background: var(--muted) }
.moves .clearing :global(svg) { color: var(--muted-foreground) }

.note { padding-inline-start: 0.75rem; border-inline-start: 3px solid var(--primary); font-style: italic }

.no-room { display: grid; gap: 0.35rem; padding: 1rem 1.15rem; border-radius: var(--radius); background: var(--short-wash) }
.no-room h3 { color: var(--short) }

.empty { padding: 1.5rem 1rem; border: 1px dashed var(--border); border-radius: var(--radius) }

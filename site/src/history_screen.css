.history { max-width: 48rem; padding: 0; list-style: none }
li { margin: 0 }
h2 { margin: 1.5rem 0 0.25rem; color: var(--muted-foreground); font-size: 1rem }
li:first-child h2 { margin-top: 0 }

.entry { display: flex; align-items: start; gap: 0.8rem; padding-block: 0.7rem; border-bottom: 1px solid var(--border) }
.words { display: grid; flex: 1; gap: 0.3rem; padding-top: 0.3rem; overflow-wrap: anywhere }
p { margin: 0 }
small { padding-top: 0.4rem; white-space: nowrap }

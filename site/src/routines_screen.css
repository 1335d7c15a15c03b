.routine h2, .routine p { margin: 0; overflow-wrap: anywhere }

.needs { display: grid; gap: 0.55rem; margin: 0; padding: 0; list-style: none }
.needs li { display: flex; align-items: start; gap: 0.6rem; margin: 0 }
.needs li > div { display: grid; line-height: 1.3; overflow-wrap: anywhere }
.needs strong { font-weight: 550 }
.needs small, .needs span { color: var(--muted-foreground) }
.needs.urgent span { color: var(--short) }
.needs .reached span { color: var(--reach) }

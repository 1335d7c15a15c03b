.starting { padding: 0; list-style: none; counter-reset: step; align-items: stretch }
.starting li { margin: 0; counter-increment: step }
.starting li::before { content: counter(step); color: var(--primary-text); font: 700 2rem/1 var(--font-heading) }
.starting p { flex: 1; color: var(--muted-foreground) }

.halves {
  display: grid;
  grid-template-columns: repeat(auto-fit, minmax(min(24rem, 100%), 1fr));
  gap: 2rem;
  align-items: start;
}

.facts {
  grid-template-columns: repeat(auto-fill, minmax(min(24rem, 100%), 1fr));
  row-gap: 0.9rem;
  padding-block: 0.4rem 0.9rem;
}
.facts :global(.fact) { display: flex; align-items: start; gap: 0.8rem; overflow-wrap: anywhere }
.facts :global(.fact > div) { flex: 1 }

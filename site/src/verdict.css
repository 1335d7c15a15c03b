.verdict {
  --tone: var(--muted-foreground);
  --wash: var(--muted);
  display: flex;
  align-items: center;
  gap: clamp(0.9rem, 3vw, 1.5rem);
  padding: clamp(1rem, 3vw, 1.6rem);
  border-radius: 1.25rem;
  background: var(--wash);
  overflow-wrap: anywhere;
}
.ready:not(.unsure) { --tone: var(--reach); --wash: var(--reach-wash) }
.not_ready:not(.unsure) { --tone: var(--short); --wash: var(--short-wash) }

.seal {
  display: grid;
  flex: none;
  place-items: center;
  width: clamp(3.2rem, 9vw, 4.5rem);
  aspect-ratio: 1;
  border-radius: 50%;
  background: var(--tone);
  color: var(--wash);
}
.seal :global(svg) { width: 55%; height: 55% }

h1 { margin: 0; font-size: clamp(1.6rem, 5vw, 2.2rem); line-height: 1.15 }
p { margin: 0.2rem 0 0 }

/* On a phone the words wrap, and the ticks below shouldn't jump as they change. */
@media (width < 40rem) {
  .verdict { min-height: 8.6rem }
}

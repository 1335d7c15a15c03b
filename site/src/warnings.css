.warnings { display: grid; gap: 0.5rem; padding: 0; list-style: none }
.warnings:focus { outline: none }

li {
  --tone: var(--hazard);
  display: flex;
  flex-wrap: wrap;
  align-items: center;
  gap: 0.5rem 1rem;
  margin: 0;
  padding: 0.7rem 1rem;
  border-inline-start: 4px solid var(--tone);
  border-radius: var(--radius);
  background: color-mix(in srgb, var(--tone) 10%, var(--background));
}
li.cold { --tone: var(--cold) }
li p { flex: 1 1 18rem; display: flex; gap: 0.6rem; margin: 0; font-weight: 600; overflow-wrap: anywhere }
li p :global(svg) { flex: none; margin-top: 0.2rem; color: var(--tone) }

.put-away { margin: 0.2rem 0 0; color: var(--hazard); font-weight: 600 }

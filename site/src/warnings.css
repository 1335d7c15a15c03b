.warnings { display: grid; gap: 0.5rem; padding: 0; list-style: none }
.repeated { margin: 0; outline: none }

li {
  --tone: var(--hazard);
  display: flex;
  flex-wrap: wrap;
  align-items: center;
  justify-content: space-between;
  gap: 0.5rem 1rem;
  margin: 0;
  padding: 0.7rem 1rem;
  border-inline-start: 4px solid var(--tone);
  border-radius: var(--radius);
  background: color-mix(in srgb, var(--tone) 10%, var(--background));
}
li button { border: 1px solid var(--border); background: var(--card) }
li.cold { --tone: var(--cold) }
li p { flex: 1 1 18rem; display: flex; gap: 0.6rem; margin: 0; font-weight: 600; overflow-wrap: anywhere }
li p :global(svg) { flex: none; margin-top: 0.2rem; color: var(--tone) }

/* The place goes under the warning's words, with both buttons after it. */
li:has(.put-it-in) { justify-content: start; column-gap: 0.5rem }
li:has(.put-it-in) p { flex-basis: 100%; max-width: none }
.put-it-in { flex: 1 1 18rem; padding-inline-start: 1.8rem; overflow-wrap: anywhere }

.put-away { margin: 0.2rem 0 0; color: var(--hazard); font-weight: 600 }

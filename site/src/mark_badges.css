.mark {
  display: inline-flex;
  align-items: center;
  gap: 0.2rem;
  color: var(--hazard);
  font: 600 0.78rem var(--font-sans);
  white-space: nowrap;
}
.mark.cold { color: var(--cold) }
.mark :global(svg) { flex: none; width: 1em; height: 1em }

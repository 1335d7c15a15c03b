.room { display: block; padding: 0; overflow: hidden }
.room h2 { margin: 0; padding: 1rem 1.25rem 0; overflow-wrap: anywhere }

.zone { display: grid; gap: 0.9rem; padding: 0.75rem 1.25rem 1.4rem }
.zone.low { border-top: 2px dashed var(--reach); background: var(--reach-wash) }
.zone p { margin: 0 }
.zone h3 {
  display: flex;
  align-items: center;
  gap: 0.4rem;
  margin: 0;
  color: var(--muted-foreground);
  font: 600 0.8rem var(--font-sans);
  letter-spacing: 0.05em;
  text-transform: uppercase;
}
.zone.low h3 { color: var(--reach) }

.label { display: flex; align-items: center; gap: 0.5rem; min-height: 2.25rem }
.label .name { flex: 1; display: flex; flex-wrap: wrap; align-items: center; column-gap: 0.5rem }
.label h4 { margin: 0; font: 600 1rem var(--font-sans); overflow-wrap: anywhere }
.used { font-size: 0.85rem; white-space: nowrap }

/* The plank that the things stand on also shows how full the place is. */
.plank { height: 0.45rem; border-radius: 1rem; background: light-dark(#e4d8c6, #453c30); overflow: hidden }
.plank > div { height: 100%; background: light-dark(#a67c48, #c49a63) }

/* A thing stands taller the more space it takes. */
.kept { display: flex; flex-wrap: wrap; align-items: end; gap: 0.3rem; min-height: 0.5rem; margin-bottom: 2px }
.kept button {
  display: flex;
  align-items: center;
  gap: 0.3rem;
  width: auto;
  height: auto;
  min-height: 2.3rem;
  padding: 0.2rem 0.6rem;
  border: 1px solid var(--border);
  border-radius: 0.6rem 0.6rem 0.2rem 0.2rem;
  background: var(--card);
  font-size: 0.85rem;
  overflow-wrap: anywhere;
}
.kept .name { display: grid; justify-items: start; text-align: start }
.kept .medium { min-height: 2.9rem }
.kept .large { min-height: 3.7rem }
.kept button:hover { border-color: var(--primary) }
.kept .needed { border-color: var(--short); background: var(--short-wash); color: var(--short) }
.low .kept .needed { border-color: var(--reach); background: var(--card); color: var(--reach) }

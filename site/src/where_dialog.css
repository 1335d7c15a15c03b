h3 { margin: 0; color: var(--muted-foreground); font: 600 0.9rem var(--font-sans) }

.choices { display: grid; grid-template-columns: repeat(auto-fill, minmax(9rem, 1fr)); gap: 0.5rem }

.choice {
  display: grid;
  justify-content: stretch;
  align-content: center;
  gap: 0;
  height: auto;
  padding: 0.6rem 0.8rem;
  text-align: start;
  white-space: normal;
  overflow-wrap: anywhere;
}
.choice small { color: var(--muted-foreground); font-weight: 400 }
.low .choice { background: var(--reach-wash) }
.choice.here { border: 2px solid var(--primary); opacity: 1 }

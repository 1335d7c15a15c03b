.where { --gap: 0.6rem }
p { margin: 0 }
.alert { margin-bottom: 0.75rem }
.row { margin-top: 0.5rem }
h3 { margin: 0.3rem 0 0; color: var(--muted-foreground); font: 600 0.9rem var(--font-sans) }

.choices { display: grid; grid-template-columns: repeat(auto-fill, minmax(7.5rem, 1fr)); gap: 0.5rem }

.choice {
  display: grid;
  justify-content: stretch;
  align-content: center;
  gap: 0;
  height: auto;
  padding: 0.6rem;
  text-align: start;
  white-space: normal;
  overflow-wrap: anywhere;
}
.choice strong { font-size: 0.95rem }
.choice small { font-size: 0.8rem; color: var(--muted-foreground); font-weight: 400 }
.unsuitable { color: var(--hazard); font-size: 0.8rem; font-weight: 600 }
.low .choice { background: var(--reach-wash) }
.choice.here { border: 2px solid var(--primary); opacity: 1 }

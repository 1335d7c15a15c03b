.welcome {
  display: grid;
  grid-template-columns: repeat(auto-fit, minmax(min(20rem, 100%), 1fr));
  align-content: center;
  align-items: center;
  gap: 1.5rem 4rem;
  max-width: 60rem;
  min-height: 100dvh;
  margin-inline: auto;
  padding: 1.5rem;
}

.pitch { display: grid; gap: 1rem }
h1 { margin: 0; color: var(--primary-text); font-size: clamp(2rem, 6vw, 3rem); line-height: 1.1 }
p { margin: 0; font-size: 1.1rem }

.picture { border: 1px solid var(--border); border-radius: 1.25rem; background: var(--card); overflow: hidden }
.shelf {
  display: flex;
  justify-content: space-around;
  margin: 1.5rem;
  border-bottom: 0.45rem solid light-dark(#a67c48, #c49a63);
  color: var(--muted-foreground);
}
.shelf span { display: flex }
.shelf :global(svg) { width: 3rem; height: 3rem; stroke-width: 1.4 }
.going, .coming { color: var(--primary-text) }

.low { display: flow-root; border-top: 2px dashed var(--reach); background: var(--reach-wash) }
.low small { display: block; margin: 0.6rem 1.5rem -0.8rem; color: var(--reach); font-weight: 600 }
.low .shelf { color: var(--reach) }

@media (width < 48rem) {
  .picture { display: none }
}

.welcome {
  display: grid;
  grid-template-columns: repeat(auto-fit, minmax(min(100%, 21rem), 1fr));
  place-content: center;
  align-items: center;
  gap: 2rem 4rem;
  max-width: 62rem;
  min-height: 100dvh;
  margin-inline: auto;
  padding: 1.5rem;
}
h1 { font-size: clamp(2rem, 5vw, 3.25rem); line-height: 1.05 }
.lead { font-size: 1.25rem; line-height: 1.35; color: var(--primary-text) }
ol { display: grid; gap: 0.25rem; margin: 0; padding-inline-start: 1.25rem }

.street { width: 28rem; max-width: 100%; height: auto }
.house { fill: color-mix(in oklab, var(--own) 22%, var(--background)) }
.window, .door, .dial { fill: var(--background) }
.yours .house { fill: var(--own) }
.yours .window { fill: var(--lamp) }
.needle { stroke: var(--muted-foreground); stroke-width: 1.5; stroke-linecap: round }

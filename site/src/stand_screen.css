.stand {
  display: grid;
  grid-template: auto 1fr / minmax(0, 1fr);
  min-height: 100dvh;
  padding: 1.25rem 5vw 6vh;
  background: var(--background);
  color: var(--foreground);
}

a { justify-self: start; color: var(--muted-foreground); text-decoration: none }
.board { display: grid; gap: 3.5vh; align-content: center; text-align: center }
.board > * { margin: 0 }
h1 { font-size: clamp(1.75rem, 5vw, 7rem); line-height: 1.2 }
.take { color: var(--muted-foreground); font-size: clamp(1.5rem, 4.5vw, 6rem) }
.bars { font: 700 min(14vw, 30vh) / 1.1 var(--font-heading); font-variant-numeric: lining-nums }
.bars::first-letter { text-transform: uppercase }
.purpose { font-size: clamp(1.25rem, 3.2vw, 4.5rem) }
.board > :global(.track) { height: 5vh }
.then { color: var(--muted-foreground); font-size: clamp(1.1rem, 2.6vw, 3.5rem) }

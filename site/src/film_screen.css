.summary { display: flex; flex-wrap: wrap; gap: 1.25rem 2.5rem; align-items: center }
.summary > :global(*) { flex: 1 1 24rem; min-width: 0 }
.stats { display: grid; grid-template-columns: repeat(3, auto) }
.stats small { display: inline; color: var(--muted-foreground); font: 0.9rem var(--font-sans); letter-spacing: 0 }
.summary + header { margin-top: 2.25rem }
.up-next { justify-self: start; color: inherit; font-size: 1.15rem; font-weight: 600; overflow-wrap: anywhere }

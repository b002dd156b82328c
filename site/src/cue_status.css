.verdict { display: flex; align-items: center; gap: 1rem; border-color: transparent; background: var(--clean-tint) }
.verdict.done { background: var(--clean); color: var(--on-state) }
.verdict > * { margin: 0 }
.verdict :global(svg) { flex: none; width: 2.25rem; height: 2.25rem }
strong { display: block; font: 600 1.6rem / 1.25 var(--font-heading) }

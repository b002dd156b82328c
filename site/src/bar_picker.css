/* Rows of eight or sixteen, so that phrases line up as they do on paper. */
.bar-picker {
  display: grid;
  grid-template-columns: repeat(16, 1fr);
  gap: 3px;
  max-height: 13rem;
  overflow-y: auto;
}

@container (width < 32rem) { .bar-picker { grid-template-columns: repeat(8, 1fr) } }

button {
  min-width: 0;
  height: 2.1rem;
  padding: 0;
  border-radius: 3px;
  background: var(--muted);
  color: var(--muted-foreground);
  font-size: 0.8rem;
  font-variant-numeric: tabular-nums;
  text-align: center;
}

button:hover:enabled { color: var(--foreground); outline: 1px solid var(--input); outline-offset: -1px }

.join [aria-pressed=true] {
  background: color-mix(in srgb, var(--primary) 16%, var(--background));
  box-shadow: inset 4px 0 var(--primary);
  color: var(--primary-text);
  font-weight: 700;
}

.spoiled button { background: var(--clean-tint); color: var(--foreground) }
.spoiled button[aria-pressed=true] { background: var(--spoiled); color: var(--on-state); font-weight: 700 }

.cues { display: grid; gap: 0.5rem; padding: 0; list-style: none }

.cues > :global(li) {
  padding: 0.7rem 1rem;
  border: 1px solid var(--border);
  border-radius: var(--radius);
  background: var(--card);
}

.cue-row {
  display: grid;
  flex: 1;
  grid-template-columns: minmax(0, 2fr) minmax(0, 3fr) 9rem;
  gap: 0.6rem 1.25rem;
  align-items: center;
}

.cue-name { display: grid; gap: 0.2rem; justify-items: start }
.cue-name a { color: inherit; font-size: 1.1rem; font-weight: 600; text-decoration: none; overflow-wrap: anywhere }
.cue-name a:hover { color: var(--primary-text) }
.badges { display: flex; flex-wrap: wrap; justify-content: end; gap: 0.3rem }
.cut a { text-decoration: line-through }
.cut > :global(.track) { filter: grayscale(1); opacity: 0.45 }

@media (width < 44rem) {
  .cue-row { grid-template-columns: minmax(0, 1fr) auto }
  .badges { flex-direction: column; align-items: end }
  .cue-row > :global(.track) { grid-area: 2 / 1 / 3 / 3; height: 1rem }
}

.pair { display: grid; grid-template-columns: 1fr 1fr; gap: 0.75rem }
.hint { margin-top: -0.6rem }
.news:not([hidden]) { display: contents }

/* What he entered for another call. */
.quoted :global(.draft) {
  margin-bottom: 1rem;
  padding: 1rem 1.25rem;
  border: 1px solid var(--stranded);
  border-radius: var(--radius);
  background: color-mix(in srgb, var(--stranded) 14%, var(--background));
  overflow-wrap: anywhere;
}

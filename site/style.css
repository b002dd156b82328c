@import "stet/look";

/* Blue ink on manuscript paper. Green, amber and red are kept for the state of the music. */
@palette { color: #34479c; gray: warm }

:root {
  --font-heading: "Iowan Old Style", "Palatino Linotype", Palatino, Georgia, serif;
  --clean: light-dark(#27795a, #5cc196);
  --clean-tint: color-mix(in srgb, var(--clean) 22%, var(--background));
  --stranded: light-dark(#e0a030, #d9a441);
  --spoiled: light-dark(#c2362f, #f2766e);
  --on-state: light-dark(#fff, #15130f);
}

h1, hgroup > p, td.wrap { overflow-wrap: anywhere }
hgroup > h1:has(.slate) { margin-block: 0.5rem 0.4rem }
form { container-type: inline-size }

/* It hangs from the top, so that the bars don't move from under the pointer when it grows. */
dialog.roomy { width: min(44rem, 100% - 1.5rem); max-width: none; max-height: 90dvh; margin-top: 5dvh }

.alert { max-width: none }
.flow > section { border-top: 1px solid var(--border); padding-top: 1.25rem }
.visitor { padding-block: 12vh 2rem }
.crew > li { gap: 0.75rem }

.slate {
  padding: 0.12em 0.45em;
  border-radius: 0.25em;
  background: var(--foreground);
  color: var(--background);
  font: 600 0.8em var(--font-sans);
  white-space: nowrap;
  vertical-align: 0.08em;
  print-color-adjust: exact;
}

.sign-in { width: 100%; max-width: 24rem; margin-inline: auto }
.signed-out { visibility: hidden }
.sign-in-again { width: 26rem; border: 0; background: none; box-shadow: none }
.sign-in-again[open] { display: grid; gap: 1rem }
.sign-in-again > .row { order: -1 }
.sign-in-again::backdrop { background: var(--background) }

/* A few fields and their button, on one line. The button stays level with the inputs when a field shows a message. */
.inline-form { display: flex; flex-flow: row wrap; align-items: start; gap: 0.75rem; max-width: 44rem }
.inline-form > div { flex: 1 1 12rem }
.inline-form > button { margin-top: 1.65rem }
.inline-form > .form-error { flex-basis: 100% }

/* A section inside a grid of our own has a heading and then its content, with no line above it. */
.records > section { display: grid; grid-template-columns: minmax(0, 1fr); gap: 0.75rem }

/* The box that a cue's bars are drawn along. Music runs left to right in every language. */
.track { position: relative; height: 1.6rem; direction: ltr }
.track.thin { height: 1rem }

.legend {
  display: flex;
  flex-wrap: wrap;
  gap: 0.3rem 1rem;
  margin-top: 1rem;
  padding: 0;
  color: var(--muted-foreground);
  font-size: 0.78rem;
  list-style: none;
}

@media print { .shell > header { display: none } }

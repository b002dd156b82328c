@import "stet/look";

/* Blue ink on manuscript paper. Green, amber and red are kept for the state of the music. */
@palette { color: #34479c; gray: warm }

:root { --font-heading: "Iowan Old Style", "Palatino Linotype", Palatino, Georgia, serif }

.sign-in { width: 100%; max-width: 24rem; margin-inline: auto }
.signed-out { visibility: hidden }
.sign-in-again { width: 26rem; border: 0; background: none; box-shadow: none }
.sign-in-again[open] { display: grid; gap: 1rem }
.sign-in-again > .row { order: -1 }
.sign-in-again::backdrop { background: var(--background) }
fieldset[name=code] { display: contents }

/* A few fields and their button, on one line. The button stays level with the inputs when a field shows a message. */
.inline-form { display: flex; flex-flow: row wrap; align-items: start; gap: 0.75rem; max-width: 44rem }
.inline-form > div { flex: 1 1 12rem }
.inline-form > button { margin-top: 1.65rem }
.inline-form > .form-error { flex-basis: 100% }

.cue-fields { display: grid; grid-template-columns: 7rem 1fr 8rem; gap: 0.75rem }
.aside { margin-inline-end: auto }

@container (width < 28rem) { .cue-fields { grid-template-columns: 1fr } }

.cue-fields { display: grid; grid-template-columns: 7rem 1fr 8rem; gap: 0.75rem }
.margin-fields { display: grid; grid-template-columns: 8rem 8rem 1fr; gap: 0.75rem }
.aside { margin-inline-end: auto }

@container (width < 28rem) { .cue-fields, .margin-fields { grid-template-columns: 1fr } }

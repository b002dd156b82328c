.timeline { container-type: inline-size }

.lanes {
  --name-width: 4.75rem;
  position: relative;
  display: grid;
  gap: 0.4rem;
  padding-block: 0.3rem;

  /* The arranger's version can run past the end of a cue that has since been shortened. */
  overflow: clip;
  overflow-clip-margin: 2px;
}

.lane { display: grid; grid-template-columns: var(--name-width) 1fr; align-items: center }

.name { color: var(--muted-foreground); font-size: 0.8rem }

.guides { position: absolute; inset: 0 0 0 var(--name-width); pointer-events: none }
.join { position: absolute; inset-block: 0; z-index: 1; border-left: 1px dashed var(--muted-foreground) }
.join.silence { margin-left: -1px; border-left: 3px double var(--foreground) }

.ruler span {
  position: absolute;
  bottom: -0.2rem;
  padding: 0 0 0.3rem 0.2rem;
  border-left: 1px solid var(--input);
  font-size: 0.75rem;
  font-variant-numeric: tabular-nums;
}

.join-key { padding-left: 0.45rem; border-left: 1px dashed }
.join-key.silence { border-left: 3px double var(--foreground) }
details { font-size: 0.85rem }

/* The whole cue always fits, so a narrow ruler has room for only half of its numbers. */
@container (width < 36rem) {
  .lanes { --name-width: 4rem }
  .ruler span { font-size: 0.65rem }
  .ruler span:nth-child(even) { display: none }
}

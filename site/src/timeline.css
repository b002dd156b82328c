.scroller { overflow-x: auto }
.lanes {
  --name-width: 4.75rem;
  position: relative;
  display: grid;
  gap: 0.4rem;
  width: max(100%, 34rem); /* The ruler's numbers need this much room. */
  padding-block: 0.3rem;
}

.lane { display: grid; grid-template-columns: var(--name-width) 1fr; align-items: center }

.name {
  position: sticky;
  left: 0;
  z-index: 2;
  background: var(--card);
  color: var(--muted-foreground);
  font-size: 0.8rem;
}

.guides { position: absolute; inset: 0 0 0 var(--name-width); pointer-events: none }
.join { position: absolute; inset-block: 0; z-index: 1; border-left: 1px dashed var(--muted-foreground) }

.ruler span {
  position: absolute;
  bottom: 0.15rem;
  padding-left: 0.25rem;
  font-size: 0.75rem;
  font-variant-numeric: tabular-nums;
}

.legend {
  display: flex;
  flex-wrap: wrap;
  gap: 0.3rem 1rem;
  padding: 0;
  color: var(--muted-foreground);
  font-size: 0.78rem;
  list-style: none;
}

.join-key { padding-left: 0.45rem; border-left: 1px dashed }

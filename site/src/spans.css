.span {
  position: absolute;
  inset-block: 0;
  display: grid;
  place-items: center;
  overflow: hidden;
  min-width: 2px;
  white-space: nowrap;
}

.coverage { overflow: hidden; border-radius: 4px }
.key { display: flex; align-items: center; gap: 0.4rem }
.swatch { width: 1.1rem; height: 0.75rem; border-radius: 2px }
.span, .swatch { print-color-adjust: exact }

/* Stripes and outlines tell the states apart for someone who can't see the colors. */
.covered, .used { background: var(--clean) }
.clean { background: var(--clean-tint) }
.missing { background: var(--border) }

.stranded {
  background: repeating-linear-gradient(135deg, var(--stranded) 0 5px, color-mix(in srgb, var(--stranded) 45%, var(--background)) 5px 8px);
}

.spoiled {
  background: repeating-linear-gradient(45deg, var(--spoiled) 0 4px, color-mix(in srgb, var(--spoiled) 60%, var(--background)) 4px 6px);
}

.piece {
  z-index: 2;
  border-radius: 4px;
  outline: 1px solid var(--card);
  background: var(--foreground);
  color: var(--background);
  font-size: 0.75rem;
  font-weight: 600;
}

.next { background: color-mix(in srgb, var(--primary) 11%, transparent); box-shadow: inset 0 3px var(--primary) }
.margin {
  background: repeating-linear-gradient(135deg, color-mix(in srgb, var(--primary) 22%, transparent) 0 1.5px, transparent 1.5px 6px);
  box-shadow: inset 0 1px var(--primary);
}

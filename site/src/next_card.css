.next {
  display: grid;
  gap: 0.25rem;
  border-color: transparent;
  background: var(--primary);
  color: var(--primary-foreground);
}

.next > * { margin: 0 }
.eyebrow { font-size: 0.75rem; font-weight: 600; letter-spacing: 0.09em; text-transform: uppercase }
.call { font: 600 clamp(1.6rem, 4vw, 2.3rem) / 1.2 var(--font-heading); font-variant-numeric: lining-nums }
.purpose { font-size: 1.15rem; font-weight: 600 }
.range { white-space: nowrap }

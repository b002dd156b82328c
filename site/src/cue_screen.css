/* The engineer's form stays beside the rest, and on a narrow screen comes straight after the call. */
.desk { display: grid; grid-template-columns: minmax(0, 1fr); gap: 1.75rem; align-items: start }
.records { display: grid; grid-template-columns: minmax(0, 1fr); gap: 1.75rem }

@media (width >= 64rem) {
  .desk:has(> aside) { grid-template: auto 1fr / minmax(0, 1fr) 21rem }
  aside { grid-area: 1 / 2 / 3; position: sticky; top: 4.5rem }
}

@media print { aside { display: none } }

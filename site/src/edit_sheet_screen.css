.entry { display: grid; grid-template-columns: minmax(0, 1fr); gap: 0.5rem; break-inside: avoid }
h2 { font-size: 1.2rem; overflow-wrap: anywhere }

@media print { button { display: none } }

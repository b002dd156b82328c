.entry { display: grid; grid-template-columns: minmax(0, 1fr); margin-top: 2rem; break-inside: avoid }
.entry > header { margin: 0 0 0.5rem }
.shorter { margin: 0 0 0.5rem }
h2 { font-size: 1.2rem; overflow-wrap: anywhere }

@media print { button { display: none } }

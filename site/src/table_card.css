.table-card { display: grid; align-content: start; gap: 0.3rem; height: 100%; color: inherit; text-decoration: none }
.table-card:hover, .awaited { border-color: var(--brass) }
.company { font: 700 1.15rem var(--font-heading); overflow-wrap: anywhere }

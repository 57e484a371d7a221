.art { display: block; width: 100%; height: 100%; max-width: none; overflow: visible; fill: none }
.facing-right { transform: translateX(80px) scaleX(-1) }
.shadow { stroke: var(--velvet); stroke-width: 11 }
.strand { stroke: var(--loop); stroke-width: 7; stroke-linecap: round }
.twist { stroke: #0003; stroke-width: 7; stroke-dasharray: 1.5 4.5 }
.ends { stroke: var(--hemp); stroke-width: 7 }
.arrow { stroke: #fff; stroke-width: 3.5; stroke-linecap: round; stroke-linejoin: round }
.clasp { fill: var(--velvet); stroke: var(--hemp); stroke-width: 2 }
text { fill: #fff; font: 700 24px var(--font-heading) }

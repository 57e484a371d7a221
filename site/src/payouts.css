.payouts { display: grid; grid-template-columns: repeat(auto-fit, minmax(9.5rem, 1fr)); gap: 0.5rem; width: 100%; margin: 0; padding: 0; list-style: none }
li { display: flex; align-items: center; gap: 0.5rem; margin: 0; padding: 0.5rem 0.75rem; border-radius: var(--radius); background: var(--muted); transition: background 0.4s }
li > div { display: grid; flex: 1; min-width: 0; line-height: 1.3 }
b { min-width: 0; overflow-wrap: anywhere }
.gain { font: 700 1.4rem var(--font-heading) }
.won { background: #17402f }
.won :is(.gain, .result) { color: #86efac }
.lost { background: #4a1a26 }
.lost :is(.gain, .result) { color: #fda4af }
.challenges { grid-template-columns: repeat(auto-fit, minmax(min(14rem, 100%), 1fr)); overflow-wrap: anywhere }

.rules { display: grid; gap: 1.5rem }
ol { display: grid; grid-template-columns: repeat(auto-fit, minmax(min(17rem, 100%), 1fr)); gap: 1rem 1.75rem; margin: 0; padding: 0; list-style: none }
li { margin: 0 }
ol li { counter-increment: step }
h3 { margin: 0 0 0.25rem; color: var(--brass); font: 700 1.25rem var(--font-heading) }
h3::before { content: counter(step) ". " }
.examples { display: grid; grid-template-columns: repeat(3, minmax(0, 9rem)); justify-content: center; gap: clamp(0.75rem, 4vw, 3rem); margin: 0; padding: 0; list-style: none; text-align: center }
.pair { display: grid; grid-template-columns: 1fr 1fr; aspect-ratio: 160 / 84 }
.tip { color: var(--muted-foreground); font: italic 1.1rem var(--font-heading); text-align: center }
.rules-dialog { width: min(42rem, 100vw - 1rem); max-width: none }

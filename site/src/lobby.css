.share { display: grid; justify-items: center; gap: 0.5rem; padding-block: 2rem; text-align: center }
.code { font: 700 clamp(1rem, 6.5vw, 3.2rem) / 1.1 var(--font-heading); letter-spacing: 0.12em; user-select: all }
h2 small { font: 400 0.9rem var(--font-sans) }
li { align-items: center }
.player { flex: 1 }
.list li { gap: 0.75rem }

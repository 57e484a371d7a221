.welcome { display: grid; grid-template-columns: minmax(0, 1fr); gap: 1rem; max-width: 70rem; margin-inline: auto }
hgroup { padding-block: 2rem 0.75rem; text-align: center }
h1 { color: var(--brass); font-size: clamp(2.3rem, 7vw, 3.6rem) }
hgroup, .how { grid-column: 1 / -1 }
.welcome :global(.stage) { justify-content: center; align-content: center }

@media (min-width: 56rem) {
  .welcome { grid-template-columns: 21rem minmax(0, 1fr) }
}

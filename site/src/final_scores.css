.winner { color: var(--brass); font-size: clamp(1.25rem, 4vw, 1.7rem); text-align: center; overflow-wrap: anywhere }

@media (max-width: 40rem) {
  .scores :global(:is(th, td)) { padding-inline: 0.3rem; font-size: 0.85rem }
  .scores :global(td:nth-child(2)) { width: 100%; white-space: normal; overflow-wrap: anywhere }
}

/* Six columns only fit a phone if their headings wrap, and a color takes the sorting arrow's place. */
@media (max-width: 30rem) {
  .scores :global(:is(th, td)) { padding-inline: 0.2rem }
  .scores :global(th) { padding-bottom: 0.3rem; vertical-align: bottom }
  .scores :global(:is(th, th button)) { font-size: 0.72rem; line-height: 1.2; white-space: normal }
  .scores :global(th button) { align-items: end; margin: 0; padding: 0; border: 0; border-radius: 0; text-align: end }
  .scores :global(th svg) { display: none }
  .scores :global(th[aria-sort$=scending] button) { color: var(--brass) }
}

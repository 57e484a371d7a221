.winner { color: var(--brass); font-size: clamp(1.25rem, 4vw, 1.7rem); text-align: center }

@media (max-width: 40rem) {
  .scores :global(:is(th, td)) { padding-inline: 0.3rem; font-size: 0.85rem }
}

.winner { color: var(--brass); font-size: clamp(1.25rem, 4vw, 1.7rem); text-align: center }

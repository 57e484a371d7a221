.replay { width: min(58rem, 100vw - 1rem); max-width: none; padding: 0.75rem }

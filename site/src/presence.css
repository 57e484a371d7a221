.notice { padding-block: 0.6rem; border-color: var(--brass) }

.notice { flex-wrap: nowrap; padding-block: 0.6rem; border-color: var(--brass); box-shadow: 0 0.25rem 1rem #000a }
.notice p { min-width: 0; overflow-wrap: anywhere }

/* The page keeps other controls clear of the notices, and mustn't scroll to do that for these. */
.notice button { flex: none; scroll-margin-bottom: -8rem }

@media (max-width: 40rem) {
  .notice { gap: 0.5rem; padding: 0.4rem 0.6rem; font-size: 0.875rem; line-height: 1.25 }
}

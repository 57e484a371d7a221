.seats { display: grid; grid-template-columns: repeat(auto-fit, minmax(8.5rem, 1fr)); gap: 0.5rem; margin: 0; padding: 0; list-style: none }
li {
  container-type: inline-size;
  display: flex;
  align-items: center;
  gap: 0.5rem;
  min-height: 3.4rem;
  margin: 0;
  padding: 0.4rem 0.7rem;
  border: 1px solid var(--border);
  border-radius: var(--radius);
  background: var(--card);
}
.details { display: grid; grid-template: "name chips" "doing chips" / minmax(0, 1fr) auto; flex: 1; column-gap: 0.25rem; min-width: 0; line-height: 1.25 }
.details > :global(.numbered) { grid-area: name }

/* A seat is where a number is looked up, so its name wraps and is never cut. */
.seat-name { min-width: 0; overflow-wrap: anywhere }
.doing { grid-area: doing; align-self: center; overflow: hidden; color: var(--muted-foreground); font-size: 0.85em; text-overflow: ellipsis; white-space: nowrap }
.assistant { padding: 0; background: var(--secondary); color: var(--brass) }
.assistant :global(svg) { width: 1.3rem; height: 1.3rem }
.awaited { border-color: var(--brass); box-shadow: 0 0 0.9rem #f3cd7a33 }
.away { border-style: dashed; background: none }
.chips { grid-area: chips; display: flex; align-items: center; gap: 0.25rem; color: var(--brass); font-weight: 700; font-variant-numeric: tabular-nums }

@container (max-width: 14rem) {
  .details { grid-template-areas: "name name" "doing chips" }
  .details > :global(.numbered) { font-size: min(1em, 0.875rem); line-height: 1.15 }
}

@container (max-width: 10.5rem) {
  li > :global(.avatar) { display: none }
}

@media (max-width: 40rem) {
  .seats { grid-template-columns: repeat(auto-fit, minmax(7rem, 1fr)); gap: 0.3rem }
  li { min-height: 2.7rem; gap: 0.25rem; padding: 0.25rem 0.5rem; font-size: 0.85rem }
}

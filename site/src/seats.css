.seats { display: grid; grid-template-columns: repeat(auto-fit, minmax(8.5rem, 1fr)); gap: 0.5rem; margin: 0; padding: 0; list-style: none }
li {
  container-type: inline-size;
  display: flex;
  align-items: center;
  gap: 0.5rem;
  min-height: 3.4rem;
  margin: 0;
  padding: 0.4rem 0.7rem;
  border: 1px solid var(--border);
  border-radius: var(--radius);
  background: var(--card);
}
li > div { display: grid; flex: 1; min-width: 0; line-height: 1.25 }
li > div > * { overflow: hidden; text-overflow: ellipsis; white-space: nowrap }
small { font-size: 0.85em; color: var(--muted-foreground) }
.assistant { padding: 0; background: var(--secondary); color: var(--brass) }
.assistant :global(svg) { width: 1.3rem; height: 1.3rem }
.awaited { border-color: var(--brass); box-shadow: 0 0 0.9rem #f3cd7a33 }
.away { border-style: dashed; background: none }
.chips { display: flex; align-items: center; gap: 0.25rem; color: var(--brass); font-weight: 700; font-variant-numeric: tabular-nums }

@container (max-width: 10.5rem) {
  li > :global(.avatar) { display: none }
}

@media (max-width: 40rem) {
  .seats { grid-template-columns: repeat(auto-fit, minmax(7rem, 1fr)); gap: 0.3rem }
  li { min-height: 2.7rem; gap: 0.25rem; padding: 0.25rem 0.5rem; font-size: 0.85rem }
}

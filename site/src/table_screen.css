.invitation { max-width: 40rem; margin: 8vh auto 0; padding-block: 3rem; align-items: center; justify-items: center; text-align: center }
.table, .game { display: flex; flex-direction: column; gap: 0.75rem }

@media (width < 62rem) {
  /* A sticky notice stays inside its parent, which has to hold the talk too. */
  .game { display: contents }

  /* The talk's field stays put when the game above it changes height. */
  .table:has(:global(.talk input:focus)) > .game > :global(*) { overflow-anchor: none }
}

@media (min-width: 62rem) {
  .table { display: grid; grid-template-columns: minmax(0, 1fr) 18rem }
}

main { display: grid; grid-template-columns: minmax(0, 1fr); align-content: start; gap: 0.75rem }

/* These sit after the game, and stick to whichever edge of the window they'd go past. So they never
   move the rope, and don't reach the talk's field. */
.notices { position: sticky; z-index: 2; inset-block: 0.375rem; display: grid; grid-template-columns: minmax(0, 1fr); gap: 0.375rem }
.notices:empty { display: none }

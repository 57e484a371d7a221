.turn { display: grid; grid-template-columns: minmax(0, 1fr); justify-items: center; gap: 1rem }
.prompt { text-align: center }
.hand { display: flex; justify-content: center; gap: clamp(0.25rem, 1vw, 0.75rem); width: 100% }
.playing-card {
  position: relative;
  display: grid;
  flex: 0 1 6rem;
  align-content: start;
  gap: 0.4rem;
  min-width: 0;
  padding: 0.6rem clamp(0.25rem, 0.9vw, 0.7rem);
  border: 1px solid #f3cd7a66;
  border-radius: 0.6rem;
  background: linear-gradient(160deg, #4a1c4b, var(--velvet));
  font-size: clamp(0.72rem, 2vw, 0.85rem);
  font-weight: 600;
  line-height: 1.15;
  text-align: center;
  white-space: normal;
  transition: translate 0.15s, box-shadow 0.15s;
}
.playing-card:hover { translate: 0 -0.2rem }
.playing-card[aria-pressed=true] { translate: 0 -0.5rem; box-shadow: 0 0 0 2px var(--brass), 0 0.5rem 1.2rem #000a }

/* A lifted card still covers the place that it left, or the pointer would lose it and it would drop. */
.playing-card:hover::after { content: ""; position: absolute; inset: 0 -1px -0.6rem }

.face { display: block; width: 100%; aspect-ratio: 80 / 84 }
form { display: flex; flex-flow: row wrap; align-items: start; justify-content: center; gap: 0.6rem; width: 100% }
form:empty { display: none }
.words { flex: 1 1 12rem }
.words input { width: 100% }
.pull { border: 1px solid var(--brass); color: var(--brass); background: none }

@media (max-width: 40rem) {
  .playing-card { max-width: 4rem; word-spacing: 100vw }
  .segmented { display: flex; width: 100% }
  .segmented > button { flex: 1 1 auto; padding-inline: 0.25rem }
}

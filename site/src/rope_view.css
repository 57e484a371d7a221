.rope-box { container-type: inline-size; width: 100% }
.rope {
  /* A drawing is 80 units wide, and its rope is 7 thick and 72 down. */
  --size: clamp(2.35rem, (100cqw - 2.25rem) / var(--count) - var(--gap-width), var(--largest));
  --largest: 7rem;
  --unit: calc(var(--size) / 80);
  --thickness: calc(7 * var(--unit));
  --line: calc(1.6rem + 72 * var(--unit));
  --caption-size: clamp(0.66rem, 13 * var(--unit), 0.85rem);
  --caption-lines: 2;
  --naming: row;
  --naming-room: 0.2rem;
  --row: calc(1.9rem + 84 * var(--unit) + 1.3 * var(--caption-lines) * var(--caption-size));
  --row-gap: 1rem;
  --end: 0.875rem;
  --gap-width: 0rem;
  position: relative;
  display: flex;
  flex-wrap: wrap;
  row-gap: var(--row-gap);
  padding-inline: var(--end);
}

/* Under a small loop, the seat's number goes above the name. */
.crowded { --caption-lines: 3; --naming: column; --naming-room: 0rem }

.tail, .loop, .gap { height: var(--row) }

/* This reaches from the first line to the last, so it shows only the bends that are needed. */
.bends {
  position: absolute;
  inset: calc(var(--line) - var(--thickness) / 2) 0 calc(var(--row) - var(--line) - var(--thickness) / 2);
  overflow: hidden;
}
.bend {
  --drop: calc(var(--row) - var(--line) + var(--row-gap) / 2);
  position: relative;
  height: calc(var(--row) + var(--row-gap));
  background: linear-gradient(var(--hemp) 0 0) 50% var(--drop) / calc(100% - 2 * var(--end)) var(--thickness) no-repeat;
  opacity: 0.6;
}
.bend::before, .bend::after { content: ""; position: absolute; box-sizing: border-box; width: var(--end); border: var(--thickness) solid var(--hemp) }
.bend::before { top: 0; right: 0; height: calc(var(--drop) + var(--thickness)); border-left: 0; border-radius: 0 1rem 1rem 0 }
.bend::after { top: var(--drop); bottom: calc(-1 * var(--thickness)); left: 0; border-right: 0; border-radius: 1rem 0 0 1rem }

/* A line has to reach its bends. A tail takes up its slack, or else its gaps do, or else its loops. */
.tail { position: relative; flex: 1000000 0 0 }
.tail::before, .tail::after { content: ""; position: absolute; top: var(--line); left: calc(-1 * var(--end)); translate: 0 -50% }
.tail::before, .gap::before {
  right: 0;
  height: var(--thickness);
  background: repeating-linear-gradient(115deg, var(--hemp) 0 5px, #a98a5c 5px 7px);
}
.tail::after {
  width: calc(9 * var(--unit));
  height: calc(15 * var(--unit));
  border-radius: 3px;
  background: linear-gradient(#fff1c9, var(--brass), #9a7228);
}
.tail.last::before { inset-inline: 0 calc(-1 * var(--end)) }
.tail.last::after { inset-inline: auto calc(-1 * var(--end)) }

.loop { flex: 1 0 auto; width: var(--size); margin: 0; text-align: center; animation: arrive 0.4s }
.said { height: 1.6rem }
.drawing { height: calc(84 * var(--unit)); transform-origin: 50% 86% }
figcaption { display: grid; margin-top: 0.3rem; color: inherit; font-size: var(--caption-size); line-height: 1.3 }
figcaption :global(.numbered) { flex-direction: var(--naming); align-items: center; justify-content: center; row-gap: 0; padding-inline: var(--naming-room) }
figcaption :is(b, span) { overflow: hidden; text-overflow: ellipsis; white-space: nowrap }
figcaption span { max-width: 100%; color: var(--muted-foreground) }
.bubble {
  padding: 0.1rem 0.4rem;
  border-radius: 0.6rem 0.6rem 0.6rem 0.1rem;
  background: #fdf3e7;
  color: var(--velvet);
  font-size: clamp(0.68rem, 13 * var(--unit), 0.85rem);
  font-weight: 600;
  white-space: nowrap;
}
.bubble.bluff { background: #c81e3a; color: #fff }

.gap { position: relative; z-index: 1; flex: 1000 0 var(--gap-width) }
.gap::before { content: ""; position: absolute; top: var(--line); left: 0; translate: 0 -50% }
.gap button {
  position: absolute;
  top: var(--line);
  left: 50%;
  display: flex;
  align-items: center;
  justify-content: center;
  width: clamp(1rem, 22 * var(--unit), 1.6rem);
  aspect-ratio: 1;
  min-height: 0;
  padding: 0;
  translate: -50% -50%;
  border-radius: 50%;
  background: var(--brass);
  color: var(--velvet);
  box-shadow: 0 0 0 2px var(--velvet);
  transition: scale 0.15s;
}
/* A finger needs more room than the button takes. */
.gap button::before { content: ""; position: absolute; inset: -2.5rem -0.6rem -1rem }
.gap :global(svg) { margin: 0 }
.gap button:hover { scale: 1.2 }
.gap button[aria-pressed=true] { background: #fff; scale: 1.3 }

/* Small loops have no bare rope between them for a button to sit on. */
@container (max-width: 44rem) {
  .rope:has(.gap) { --gap-width: 1.4rem }
  .gap button { width: 1.125rem }
  .gap button[aria-pressed=true] { scale: 1.2 }
  .rope { --caption-lines: 4; --naming: column; --naming-room: 0rem }
  figcaption b { white-space: normal; word-spacing: 100vw }
  .bubble { padding-inline: 0.15rem }
}

/* A laptop's window also has to hold the bet form, and seats whose names have wrapped. */
@media (min-width: 62rem) and (max-height: 52rem) {
  .rope { --largest: 5.5rem }
}

@keyframes arrive { from { opacity: 0; translate: 0 -1rem } }

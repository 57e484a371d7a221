.rope-box { container-type: inline-size; width: 100% }
.rope {
  /* A drawing is 80 units wide, and its rope is 7 thick and 72 down. */
  --size: clamp(2.35rem, (100cqw - 2.25rem) / var(--count), 7rem);
  --unit: calc(var(--size) / 80);
  --line: calc(1.6rem + 72 * var(--unit));
  display: flex;
  flex-wrap: wrap;
  row-gap: 0.75rem;
  min-height: calc(4.1rem + 84 * var(--unit));
}

.tail { position: relative; flex: 1 0 1rem }
.tail::before, .tail::after { content: ""; position: absolute; top: var(--line); translate: 0 -50% }
.tail::before {
  inset-inline: 0;
  height: calc(7 * var(--unit));
  background: repeating-linear-gradient(115deg, var(--hemp) 0 5px, #a98a5c 5px 7px);
}
.tail::after {
  width: calc(9 * var(--unit));
  height: calc(15 * var(--unit));
  border-radius: 3px;
  background: linear-gradient(#fff1c9, var(--brass), #9a7228);
}
.tail.last::after { right: 0 }

.loop { width: var(--size); margin: 0; text-align: center; animation: arrive 0.4s }
.said { height: 1.6rem }
.drawing { height: calc(84 * var(--unit)); transform-origin: 50% 86% }
figcaption { display: grid; margin-top: 0.3rem; color: inherit; font-size: clamp(0.66rem, 13 * var(--unit), 0.85rem); line-height: 1.3 }
figcaption > * { overflow: hidden; text-overflow: ellipsis; white-space: nowrap }
figcaption span { color: var(--muted-foreground) }
.bubble {
  padding: 0.1rem 0.4rem;
  border-radius: 0.6rem 0.6rem 0.6rem 0.1rem;
  background: #fdf3e7;
  color: var(--velvet);
  font-size: clamp(0.68rem, 13 * var(--unit), 0.85rem);
  font-weight: 600;
  white-space: nowrap;
}
.bubble.bluff { background: #c81e3a; color: #fff }

.gap { position: relative; z-index: 1 }
.gap button {
  position: absolute;
  top: var(--line);
  display: flex;
  align-items: center;
  justify-content: center;
  width: clamp(1rem, 22 * var(--unit), 1.6rem);
  aspect-ratio: 1;
  min-height: 0;
  padding: 0;
  translate: -50% -50%;
  border-radius: 50%;
  background: var(--brass);
  color: var(--velvet);
  box-shadow: 0 0 0 2px var(--velvet);
  transition: scale 0.15s;
}
/* A finger needs more room than the button takes. */
.gap button::before { content: ""; position: absolute; inset: -2.5rem -0.6rem -1rem }
.gap :global(svg) { margin: 0 }
.gap button:hover { scale: 1.2 }
.gap button[aria-pressed=true] { background: #fff; scale: 1.3 }

@container (max-width: 30rem) {
  figcaption b { white-space: normal; word-spacing: 100vw }
  .bubble { padding-inline: 0.15rem }
}

@keyframes arrive { from { opacity: 0; translate: 0 -1rem } }

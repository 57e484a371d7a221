.betting, .halves, .half, .amount { display: grid; justify-items: center; gap: 0.75rem; text-align: center; overflow-wrap: anywhere }
.betting { container-type: inline-size }
.halves { width: 100% }
.half { width: min(100%, 32rem) }
h2 { display: flex; align-items: center; gap: 0.5rem; margin: 0 }
.choices { display: grid; grid-template-columns: 1fr 1fr; gap: 0.75rem; width: 100% }
.choice { display: grid; padding: 0.7rem 0.4rem; border: 1px solid var(--input); border-radius: var(--radius); line-height: 1.3; text-align: center; white-space: normal }
.choice b { font: 700 1.5rem var(--font-heading) }
.choice span { font-size: 0.85rem }
.choice small { color: var(--brass); font-weight: 700 }
.choice[aria-pressed=true] { border-color: var(--brass); background: #54204f; box-shadow: 0 0 0 1px var(--brass) }
.challenging { padding-top: 0.75rem; border-top: 1px solid var(--border) }
.rivals { grid-template-columns: repeat(auto-fit, minmax(7rem, 1fr)); gap: 0.5rem }
.rivals .choice { align-content: center; padding: 0.5rem 0.25rem }
.rivals b { min-width: 0; font: 700 1rem var(--font-sans) }
.rivals :global(.numbered) { justify-content: center }
.rivals span { font-size: 0.8rem }
.stakes { display: flex; gap: 0.6rem }
.chip {
  display: grid;
  place-content: center;
  width: 2.75rem;
  height: 2.75rem;
  border: 3px dashed var(--input);
  border-radius: 50%;
  background: var(--muted);
  font-weight: 700;
}
.chip[aria-pressed=true] { border-color: var(--velvet); background: var(--brass); color: var(--velvet); box-shadow: 0 0 0 2px var(--brass) }
.chip:disabled, .choice:disabled { opacity: 0.3 }

/* With the challenge beside the bet, a laptop shows the rope and the whole form together. */
@container (min-width: 48rem) {
  .halves { display: flex; justify-content: center; gap: 1.25rem; margin-top: -0.4rem }
  .halves + button { margin-bottom: -0.4rem }
  .half { flex: 2; align-content: start; gap: 0.5rem; min-width: 0; max-width: 32rem }
  .challenging { flex: 3; max-width: none; padding: 0 0 0 1.25rem; border-top: 0; border-left: 1px solid var(--border) }
  .rivals { grid-template-columns: repeat(auto-fit, minmax(9rem, 1fr)) }
  .rivals .choice { gap: 0; padding: 0.35rem 0.5rem }
  .rivals b { overflow: hidden; text-overflow: ellipsis; white-space: nowrap }
  .amount { display: flex; align-items: center; min-height: 2.75rem }
  .terms { flex: 1; font-size: 0.9rem; line-height: 1.3 }
}

.talk { display: grid; grid-template: auto minmax(0, 1fr) auto / minmax(0, 1fr); gap: 0.75rem; height: 22rem; padding: 1rem }
.remarks { overflow-y: auto; font-size: 0.9rem }
.remark { margin-block: 0.45rem; color: var(--muted-foreground); overflow-wrap: anywhere }
b, q { color: var(--loop, var(--foreground)) }
q { font: italic 1rem var(--font-heading) }
.message { width: fit-content; padding: 0.3rem 0.6rem; border-radius: 0.6rem; background: var(--muted); color: var(--foreground) }
.mine { margin-inline-start: auto; background: #54204f }
.divider { display: flex; align-items: center; gap: 0.6rem; color: var(--brass); font-size: 0.75rem; font-weight: 700; text-transform: uppercase }
.divider::before, .divider::after { content: ""; flex: 1; border-top: 1px solid var(--border) }
form { display: grid; grid-template-columns: minmax(0, 1fr) auto; align-items: start; gap: 0.4rem }
form > * { margin: 0 }
input { width: 100% }

@media (min-width: 62rem) {
  .talk { position: sticky; top: 0.75rem; height: calc(100dvh - 5.5rem); max-height: 52rem }
}

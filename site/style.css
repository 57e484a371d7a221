@import "stet/look";

@palette { color: #8a2a6c; gray: warm }

:root {
  --font-heading: "Iowan Old Style", "Palatino Linotype", Palatino, Georgia, "Liberation Serif", serif;
  --radius: 0.75rem;
  --brass: #f3cd7a;
  --hemp: #d9bd8f;
  --velvet: #2a0f2b;
}

.red { --loop: #ff6b6b }
.gold { --loop: #ffd23f }
.blue { --loop: #5cb8ff }

/* Whatever the audience watches is on a lit stage, which is dark in either color scheme. */
.stage {
  padding: 1.5rem;
  border-radius: 1.25rem;
  color: #fdf3e7;
  background:
    radial-gradient(ellipse 70% 85% at 50% 55%, #6a2a63 0, #3a143cd0 60%, #1c091ee8 100%),
    repeating-linear-gradient(90deg, #3d1238 0, #7d2a68 1.4rem, #3d1238 2.8rem);
  box-shadow: inset 0 0 0 1px #f3cd7a40;
}
.stage .muted { color: #dcc3d8 }
.eyebrow { color: var(--brass); font-size: 0.75rem; font-weight: 700; letter-spacing: 0.14em; text-transform: uppercase }

.sign-in { width: 100%; max-width: 24rem; margin-inline: auto }
.signed-out { visibility: hidden }
.sign-in-again { width: 26rem; border: 0; background: none; box-shadow: none }
.sign-in-again[open] { display: grid; gap: 1rem }
.sign-in-again > .row { order: -1 }
.sign-in-again::backdrop { background: var(--background) }

@media (max-width: 40rem) {
  .stage { padding: 1rem 0.75rem }
}

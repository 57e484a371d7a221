@import "stet/look";

@palette { color: #f3cd7a }

/* The game is played in a theater, so the page is dark whatever the device prefers. */
:root:has(.dark), .dark {
  --brass: #f3cd7a;
  --hemp: #d9bd8f;
  --velvet: #2a0f2b;
  --background: #160a19;
  --foreground: #fdf3e7;
  --card: #24132a;
  --popover: #2b1732;
  --muted: #34203b;
  --secondary: #43294b;
  --accent: #43294b;
  --muted-foreground: #cdb7d0;
  --border: #432c4a;
  --input: #8d7394;
  --primary: var(--brass);
  --primary-text: #f3cd7a;
  --selected: #54204f;
  --primary-foreground: var(--velvet);
  --font-heading: "Iowan Old Style", "Palatino Linotype", Palatino, Georgia, "Liberation Serif", serif;
  --font-size: 1rem;
  --radius: 0.75rem;
  color-scheme: dark;
}

.red { --loop: #ff6b6b }
.gold { --loop: #ffd23f }
.blue { --loop: #5cb8ff }

/* A control that gets the focus is scrolled clear of the notices at the window's foot. */
:root:has(.notice) { scroll-padding-bottom: 8rem }

p { margin-block: 0 }
h2 { font: 700 1.25rem var(--font-heading) }
.segmented > [aria-pressed=true] { background: var(--foreground); color: var(--velvet) }
.centered { justify-content: center }

.stage {
  padding: 1.25rem;
  border-radius: 1.25rem;
  background:
    radial-gradient(ellipse 70% 85% at 50% 55%, #54204f 0, #33123599 65%, #1c091ee0 100%),
    repeating-linear-gradient(90deg, #2e0d2b 0, #571c4a 1.4rem, #2e0d2b 2.8rem);
  box-shadow: inset 0 0 0 1px #f3cd7a40;
}
.stage hgroup { text-align: center; overflow-wrap: anywhere }
.stage .eyebrow { color: var(--brass); font: 700 0.75rem var(--font-sans); letter-spacing: 0.14em; text-transform: uppercase }

.sign-in { width: 100%; max-width: 24rem; margin-inline: auto }
.sign-in button { width: 100% }
.signed-out { visibility: hidden }
.sign-in-again { width: 26rem; border: 0; background: none; box-shadow: none }
.sign-in-again[open] { display: grid; gap: 1rem }
.sign-in-again > .row { order: -1 }
.sign-in-again::backdrop { background: var(--background) }

@media (max-width: 40rem) {
  .stage { padding: 1rem 0.75rem }
}

@media (prefers-reduced-motion: reduce) {
  .stage *, .stage::after { animation: none !important; transition: none !important }
}

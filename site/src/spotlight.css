/* The longest rope and two notices fit in 38rem. A taller window keeps the seats in the rest. */
.spotlight { scroll-margin-top: max(0.25rem, 100svh - 38rem) }

.undoing { position: relative }
.undoing :global(.loop) { transition: width 0.6s, opacity 0.5s }
.undoing :global(.drawing) { transition: scale 0.5s, filter 0.3s }
.canceling :global(.drawing) { filter: drop-shadow(0 0 0.5rem #fff) brightness(1.15) }
.undoing .gone { flex-grow: 0; width: 0; opacity: 0; overflow-x: clip }
.gone :global(.drawing) { scale: 1 0.1 }
.stuck :global(.drawing) { animation: tug 0.5s 0.6s 2 }
.is-clean h1 { color: var(--brass) }
.is-clean::after {
  content: "✦ ✧ ✦" / "";
  position: absolute;
  inset: 38% 0 auto;
  color: var(--brass);
  font-size: 2.2rem;
  text-align: center;
  text-shadow: 0 0 1.2rem var(--brass);
  animation: sparkle 0.8s 0.4s backwards;
}
.controls { display: flex; justify-content: center; gap: 0.25rem }

@keyframes tug { 25% { rotate: -5deg } 75% { rotate: 5deg } }
@keyframes sparkle { from { opacity: 0; scale: 0.3 } }

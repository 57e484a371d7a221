.numbered { display: flex; align-items: baseline; gap: 0.3em; min-width: 0 }
.seat-number {
  flex: none;
  min-width: 1.3em;
  padding-inline: 0.2em;
  border-radius: 0.3em;
  background: var(--muted-foreground);
  color: var(--velvet);
  font: 700 max(0.8em, 0.66rem) / 1.3 var(--font-sans);
  text-align: center;
}

.narration { display: flex; align-items: center; gap: 1.25rem }
.narration p { font: italic clamp(1rem, 2vw, 1.35rem) / 1.3 var(--font-heading) }
.clock { display: grid; flex: none; width: 8rem; font-variant-numeric: tabular-nums }
.narration p:lang(zh) { font-style: normal }
.clock b { font-size: 2.3rem; line-height: 1.1 }
small { color: var(--muted-foreground); font-size: 0.8rem }

.controls { display: flex; flex-wrap: wrap; align-items: center; gap: 0.6rem }
.controls .primary { min-width: 8rem }
.controls :global(input) { flex: 1 1 14rem }

.stage {
  --seat-height: 4rem;
  display: grid;
  grid-template-columns: 18.5rem minmax(0, 1fr) minmax(0, 0.9fr);
  gap: 1.25rem 0.5rem;
}

.seats { position: relative; height: calc(5 * var(--seat-height)) }

.seat {
  position: absolute;
  inset: 0.25rem 0 auto;
  display: flex;
  align-items: center;
  gap: 0.55rem;
  height: calc(var(--seat-height) - 0.5rem);
  padding-inline: 0.7rem;
  border: 1px solid var(--border);
  border-radius: var(--radius);
  background: var(--background);
  line-height: 1.25;
  transition: translate 0.45s, background-color 0.45s;
}

.seat > div { display: grid; white-space: nowrap }
.seat.best { border-color: var(--gold); background: var(--gold-wash) }
.seat.waiting { justify-content: center; border-style: dashed; background: none; color: var(--muted-foreground); font-size: 0.85rem }
.place { color: var(--muted-foreground); font-size: 0.85rem }
.figures { margin-inline-start: auto; text-align: end; font-variant-numeric: tabular-nums }
.score { font-size: 1.15rem }

@media (max-width: 60rem) {
  .stage { grid-template-columns: min(18.5rem, 66%) minmax(0, 1fr) }
  .chart { grid-column: 1 / -1; --seat-height: 2.4rem }
}

@media (max-width: 36rem) {
  .narration { gap: 0.5rem; min-height: 5.5rem }
  .clock { width: 7rem }
  .seat { gap: 0.35rem; padding-inline: 0.4rem; font-size: 0.85rem; --badge-size: 1.4rem }
  .seat small { font-size: 0.72rem }
  .place { display: none }
  .stage > :global(figure) > :global(figcaption) { height: 2.6rem; line-height: 1.25 }
}

/* There's no room for the beads beside the cards. */
@media (max-width: 22rem) {
  .stage { grid-template-columns: minmax(0, 1fr) }
  .stage > :global(figure) > :global(figcaption) { height: auto }
}

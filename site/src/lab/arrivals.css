.arrival { --badge-size: 1.5rem; border-radius: 6px; font-size: 0.9rem }
.best { background: var(--gold-wash); box-shadow: -0.5rem 0 var(--gold-wash), 0.5rem 0 var(--gold-wash) }
.who { display: flex; align-items: baseline; gap: 0.5rem }
.who small { color: var(--muted-foreground) }
.time { font-weight: 600; font-variant-numeric: tabular-nums }

.track {
  position: relative;
  height: 1.75rem;
  background: linear-gradient(var(--border), var(--border)) center / 100% 2px no-repeat;
}

/* The slider overhangs by half a thumb, so that the thumb's center spans just the day. */
.track :global(input) {
  position: absolute;
  left: -1rem;
  width: calc(100% + 2rem);
  max-width: none;
  height: 100%;
  min-height: 0;
  margin: 0;
  appearance: none;
  opacity: 0;
  cursor: ew-resize;
}

.track :global(input)::-webkit-slider-thumb { width: 2rem; height: 1.75rem; appearance: none }
.track :global(input)::-moz-range-thumb { width: 2rem; height: 1.75rem; border: 0 }

.lifetime { position: absolute; top: calc(50% - 2px); right: 0; height: 4px; border-radius: 2px; background: var(--color); pointer-events: none }
.knob { position: absolute; top: 50%; display: flex; align-items: center; color: var(--color); translate: -50% -50% }
.knob :global(svg) { flex: none; stroke-width: 3; background: var(--card) }
.best .knob :global(svg) { background: var(--gold-wash) }
.track :global(input):is(:hover, :focus-visible) + .lifetime :global(.initial) { outline: 2px solid var(--foreground); outline-offset: 1px }

@media (max-width: 52rem) {
  .arrival { padding-block: 0.2rem }
}

hgroup p { margin: 0; color: var(--muted-foreground); font-size: 0.8rem }

.initial {
  display: inline-grid;
  flex: none;
  place-items: center;
  width: var(--badge-size, 2rem);
  height: var(--badge-size, 2rem);
  border-radius: 50%;
  background: var(--badge-color, var(--color));
  color: var(--badge-ink, var(--on-color, var(--card)));
  font-size: calc(var(--badge-size, 2rem) / 2);
  font-weight: 700;
  line-height: 1;
}

.votes { display: inline-flex; gap: 0.5em; font-variant-numeric: tabular-nums }
.votes span { display: inline-flex; min-width: 3.1em; align-items: center; gap: 0.25em }
.up { font-weight: 700 }
.down { color: var(--muted-foreground) }

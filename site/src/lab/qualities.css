.qualities {
  display: grid;
  grid-template-columns: repeat(auto-fit, minmax(min(12.5rem, 100%), 1fr));
  gap: 0.15rem 1rem;
  margin-bottom: 0.6rem;
  padding-bottom: 0.5rem;
  border-bottom: 1px solid var(--border);
  font-size: 0.9rem;
}

p { grid-column: 1 / -1; color: var(--muted-foreground); font-size: 0.85rem; font-weight: 600 }
.changed { color: light-dark(#c23a22, #f0705a) }

.dial { display: grid; grid-template-columns: minmax(0, 1fr) auto 2.4rem auto; align-items: center; border-radius: 6px }
.best { background: var(--gold-wash); box-shadow: -0.4rem 0 var(--gold-wash), 0.4rem 0 var(--gold-wash) }
.percent { font-weight: 600; font-variant-numeric: tabular-nums; text-align: center }
button { touch-action: manipulation }
.dial :global(input) { grid-column: 1 / -1; width: 100%; max-width: none; margin: 0 }

section { outline: none }

/* A control that's reached by the keys is scrolled clear of the verdict. */
.bench :global(:is(input, button)) { scroll-margin-bottom: 9rem }

.method { row-gap: 0.5rem; padding-block: 0.55rem; border-top: 1px solid var(--border) }
h3 { display: flex; align-items: center; gap: 0.4rem; font-size: 1.2rem }
h3 :global(svg) { color: var(--gold); fill: var(--gold) }
.method p, .count { color: var(--muted-foreground); font-size: 0.85rem; line-height: 1.35 }

.count { display: grid; gap: 0.25rem; width: 8.5rem; font-variant-numeric: tabular-nums }
.count b { color: var(--foreground); font-size: 2rem; line-height: 1 }
.count small { font-size: 0.75rem }
meter { width: 100% }
meter::-webkit-meter-optimum-value { background: var(--gold) }
meter::-moz-meter-bar { background: var(--gold) }

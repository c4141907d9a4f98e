.positions { position: relative; display: grid; gap: 0.25rem; --badge-size: 1.05rem }
svg { width: 100% }

/* The shading fades down the page, as the visitors do. */
.lines {
  height: calc(5 * var(--badge-size));
  background: linear-gradient(color-mix(in srgb, var(--border) 70%, transparent) 20%, transparent 80%);
}

.lines path { fill: none; stroke: var(--color); stroke-width: 1.75; stroke-linejoin: round; vector-effect: non-scaling-stroke }
.lines .best { stroke: var(--gold); stroke-width: 5 }

.finish { position: absolute; top: 0; left: 100%; display: grid }
.finish > span { display: flex }

.ticks, .legend { --reached: #f2bc3a; --missed: light-dark(#3a2f27, #4a4038) }
.ticks { height: 0.8rem; background: var(--background); fill: var(--reached) }
.ticks rect { fill: var(--missed) }
.gaps { fill: var(--background) }

.legend { display: flex; flex-wrap: wrap; justify-content: center; gap: 0 1.5rem; padding-bottom: 0.6rem; color: var(--muted-foreground); font-size: 0.8rem }
.legend span { display: flex; align-items: center; gap: 0.4rem }
.legend i { flex: none; width: 1.5rem }
.line-sample { height: 4px; background: var(--gold) }
.reached-sample { height: 0.8rem; background: var(--reached) }
.missed-sample { height: 0.8rem; background: var(--missed) }

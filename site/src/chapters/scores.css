figure { padding-inline: 1.1rem }
.scores { position: relative; height: calc(5 * var(--seat-height)); --badge-size: 1.25rem }
svg { position: absolute; width: 100%; height: 100% }
polyline { fill: none; stroke: var(--color); stroke-width: 2.5; stroke-linejoin: round; vector-effect: non-scaling-stroke }
.head { position: absolute; display: flex; translate: -50% -50% }

/* Neighbors often have close scores, so every second badge steps aside. */
.head:nth-of-type(even) { translate: 35% -50% }

.level {
  position: absolute;
  width: 100%;
  border-bottom: 1px solid var(--border);
  color: var(--muted-foreground);
  font-size: 0.75rem;
  translate: 0 -100%;
}

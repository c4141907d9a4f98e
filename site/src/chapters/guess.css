.answer {
  display: grid;
  flex: 1;
  grid-template-columns: auto minmax(0, 1fr) 7rem;
  align-items: center;
  gap: 0.75rem;
}

/* The colors would give the best answer away, so the ballot has none. */
.ballot { --badge-color: var(--accent); --badge-ink: var(--foreground) }
.ballot :global(ul) { display: grid; gap: 0.45rem }

.ballot :global(li) {
  padding: 0.6rem 0.5rem;
  border: 1px solid var(--border);
  border-radius: var(--radius);
  background: var(--background);
}

.pile { display: flex; height: 0.45rem; margin-block: 0.2rem }
.pile i { background: var(--foreground); opacity: 0.75 }
.pile i + i { opacity: 0.2 }

.primary { min-height: 2.9rem; font-size: 1.05rem }

ol { display: grid; gap: 0.35rem; padding: 0 }

.uncovered { padding: 0.45rem 0.75rem; border: 1px solid var(--border); border-radius: var(--radius) }
.uncovered.best { border-color: var(--gold); background: var(--gold-wash) }
.byline { display: flex; flex-wrap: wrap; align-items: center; gap: 0 0.7rem }
.byline small { display: flex; color: var(--muted-foreground); font-size: 0.8rem }
.words { font-size: 0.9rem; line-height: 1.35; animation: come-clear 0.7s }

.quality { display: grid; grid-template-columns: auto 1fr; align-items: baseline; gap: 0.1rem 0.3rem }
.quality b { font-size: 1.15rem }
.quality small { font-size: 0.75rem; text-align: end; white-space: nowrap }
.gauge { grid-column: 1 / -1; height: 0.4rem; overflow: hidden; border-radius: 1rem; background: var(--border) }
.gauge i { display: block; height: 100%; background: var(--color); animation: fill 1s ease-out }

.marks { outline: none }

@keyframes come-clear { from { filter: blur(6px) } }
@keyframes fill { from { width: 0 } }

@media (max-width: 36rem) {
  .answer { gap: 0.25rem 0.5rem }
  .uncovered { grid-template-columns: auto minmax(0, 1fr); align-items: start }
  .quality { grid-column: 2 }
}

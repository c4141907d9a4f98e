header { display: flex; flex-wrap: wrap; align-items: center; gap: 0.75rem 2.25rem }
header > :first-child { flex: 3 1 30rem }
header :global(p) { font-size: 0.9rem }
.chooser { display: flex; flex: 1 1 16rem; align-items: center; gap: 0.5rem }
.chooser :global(input) { flex: 1; min-width: 0 }

.pages { display: grid; grid-template-columns: repeat(auto-fit, minmax(min(19rem, 100%), 1fr)); gap: 1rem 1.5rem }
ol { display: grid; gap: 0.3rem; padding: 0 }

li {
  --badge-size: 1.5rem;
  display: flex;
  align-items: center;
  gap: 0.45rem;
  padding: 0.4rem 0.6rem;
  border: 1px solid var(--border);
  border-radius: 8px;
  background: var(--background);
  font-size: 0.9rem;
}

.best { border-color: var(--gold); background: var(--gold-wash) }
.missed { border-style: dashed; background: none; color: var(--muted-foreground) }
.missed b { font-weight: 400 }
.missed :global(.initial) { opacity: 0.45 }
.reaction { margin-inline-start: auto }

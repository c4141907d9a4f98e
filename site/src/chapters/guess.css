.answer {
  display: grid;
  flex: 1;
  grid-template-columns: auto minmax(0, 1fr) 7rem;
  align-items: center;
  gap: 0.75rem;
}

/* The colors would give the best answer away, so the ballot has none. */
.ballot { --badge-color: var(--accent); --badge-ink: var(--foreground) }
.ballot :global(ul) { display: grid; gap: 0.45rem }

.ballot :global(li) {
  padding: 0.6rem 0.5rem;
  border: 1px solid var(--border);
  border-radius: var(--radius);
  background: var(--background);
}

.pile { display: flex; height: 0.45rem; margin-block: 0.2rem }
.pile i { background: var(--foreground); opacity: 0.75 }
.pile i + i { opacity: 0.2 }

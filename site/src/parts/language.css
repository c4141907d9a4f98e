a { justify-self: start; border: 1px solid var(--border); border-radius: 2rem; background: var(--card) }
.characters { width: 1.8rem; height: auto; fill: none; stroke: currentColor; stroke-width: 1.6; stroke-linecap: round }

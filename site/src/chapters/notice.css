button { margin-top: 0.6rem; border: 1px solid var(--gold); background: var(--card); font-weight: 600; white-space: normal }

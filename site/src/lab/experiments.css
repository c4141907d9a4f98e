.experiments { display: flex; flex-wrap: wrap; gap: 0.4rem }
.experiments button { border: 1px solid var(--border); border-radius: 2rem; background: var(--card); font-size: 0.9rem }
.experiments button:hover { border-color: var(--foreground) }
.experiments button[aria-pressed="true"] { background: var(--foreground); color: var(--card) }

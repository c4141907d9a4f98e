.axis { position: relative; height: 1.25rem; color: var(--muted-foreground); font-size: 0.75rem }
.axis span { position: absolute; translate: -50% }

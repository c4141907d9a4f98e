.bead { display: block; flex: none; width: 0.9rem; height: 0.9rem; background: var(--color, currentColor) }
.unreached { visibility: hidden }
.read, .already_voted { clip-path: circle(27%) }
.upvoted { clip-path: polygon(50% 0, 100% 90%, 0 90%) }
.downvoted { clip-path: polygon(50% 100%, 100% 10%, 0 10%) }

.legend { display: flex; flex-wrap: wrap; gap: 0 0.9rem; color: var(--muted-foreground); font-size: 0.8rem }
.legend span { display: flex; align-items: center; gap: 0.25rem }

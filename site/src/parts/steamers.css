svg { width: min(100%, 25rem); stroke-linecap: round; stroke-linejoin: round; overflow: visible }
path { fill: none }

.shadow { fill: rgb(70 40 0 / 0.12) }
.gap { fill: #3a2513 }
.side { fill: #e5c48c }
.rim { fill: #d1a460; stroke: #a87b3c; stroke-width: 1.5 }
.weave { stroke: #c39a58; stroke-width: 1.5 }
.steam { stroke: var(--input); stroke-width: 2.5; opacity: 0.5 }
.chopsticks { stroke: #c9402a; stroke-width: 4.5 }
.gleam { stroke: var(--gold); stroke-width: 3.5 }

.plain-dough { --dough: #fffaf0; --crease: #bfa988 }
.golden { --dough: #ffcd45; --crease: #c58a00 }
.dough { fill: var(--dough) }
.dough, .pleats { stroke: var(--crease); stroke-width: 2 }
.face { stroke: #3a2513; stroke-width: 3.2 }

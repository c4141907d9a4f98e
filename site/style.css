@import "stet/look";

@palette { color: #c23a22; gray: warm }

:root {
  --background: light-dark(#faf5ea, #1a1613);
  --card: light-dark(#fffdf8, #241f1b);
  --border: light-dark(#e6dcc8, #3c342d);
  --gold: light-dark(#e0a010, #f2bc3a);
  --gold-wash: light-dark(#fcf0cb, #3b3018);
  --radius: 10px;
  --font-size: 16px;
  --font-heading: "Iowan Old Style", Georgia, "Liberation Serif", "Songti SC", "Noto Serif CJK SC", serif;
}

/* Each answer has one color everywhere, and the story's best one has gold. */
.author-0 { --color: light-dark(#c9402a, #f0705a) }
.author-1 { --color: light-dark(#7d66a8, #ab97d6) }
.author-2 { --color: light-dark(#2a7a78, #58b8b2) }
.author-3 { --color: var(--gold); --on-color: #2b1d00 }
.author-4 { --color: light-dark(#66717f, #9aa6b5) }

/* Gold means best, so in chapter 3 she gives it up when she isn't, and the others gain a gold rim. */
#replay:not(:has(.author-3.best)) .author-3 { --color: light-dark(#2563c9, #6ea4f5); --on-color: var(--card) }
#replay .best .initial { box-shadow: inset 0 0 0 2px var(--gold) }

h1, h2, h3 { font-family: var(--font-heading); text-wrap: balance }
h3 { font-size: 1.35rem }
h1, h2, h3, p, ol, ul, figure { margin: 0 }
section { scroll-margin-top: 1.25rem }
figcaption { margin: 0; min-height: 1.75rem; color: var(--muted-foreground); font-size: 0.85rem; font-weight: 600 }

.panel {
  min-width: 0;
  padding: clamp(0.85rem, 2vw, 1.4rem);
  border: 1px solid var(--border);
  border-radius: 16px;
  background: var(--card);
  box-shadow: 0 12px 32px -20px rgb(80 50 10 / 0.35);
}

@media (prefers-reduced-motion: reduce) {
  *, ::before, ::after { animation: none !important; transition: none !important }
}

/* The rows of chapter 3 share these columns, so that their middles share one axis of time. */
.lane { display: grid; grid-template-columns: 15.5rem minmax(0, 1fr) 8.5rem; align-items: center; gap: 0 2.25rem }

@media (max-width: 52rem) {
  .lane { grid-template-columns: minmax(0, 1fr) auto; column-gap: 1rem }
  .lane > :nth-child(2) { grid-area: 2 / 1 / 3 / 3; margin-inline: 1rem }
}

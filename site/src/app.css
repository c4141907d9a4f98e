.story {
  display: grid;
  grid-template-columns: minmax(0, 1fr);
  gap: clamp(3rem, 7vw, 5.5rem);
  max-width: 76rem;
  margin-inline: auto;
  padding: clamp(1.25rem, 3vw, 2.5rem) clamp(0.75rem, 3vw, 2rem);
}

.opening { display: grid; grid-template-columns: minmax(0, 5fr) minmax(0, 7fr); gap: 2rem 4rem; align-items: start }
header { display: grid; gap: 1.4rem }
h1 { font-size: clamp(2.6rem, 6vw, 4.6rem); line-height: 1; letter-spacing: -0.025em }
header p { font-size: 1.15rem; line-height: 1.55 }

@media (max-width: 56rem) {
  .opening { grid-template-columns: minmax(0, 1fr) }
  header { gap: 1rem }
  header p { font-size: 1.05rem }
  header > :global(svg) { max-width: 13rem; justify-self: center }
}

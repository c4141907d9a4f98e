header { max-width: 50rem }
h2 { display: flex; align-items: center; gap: 0.7rem; font-size: clamp(1.45rem, 3vw, 2rem); line-height: 1.15 }
header :global(p) { margin-top: 0.5rem; color: var(--muted-foreground); font-size: 1.05rem }

.step {
  display: grid;
  flex: none;
  place-items: center;
  width: 2rem;
  height: 2rem;
  border-radius: 5px;
  background: var(--primary);
  color: var(--primary-foreground);
  font: 700 1.1rem var(--font-sans);
  rotate: -4deg;
}

.verdict {
  display: flex;
  align-items: center;
  gap: 1rem;
  padding: 0.75rem 1.1rem;
  border-radius: var(--radius);
  background: light-dark(#2a2019, #120f0d);
  color: #fff7e6;
}

.verdict :global(svg) { flex: none; width: 1.9rem; height: 1.9rem; color: #f2bc3a }
h3 { color: inherit; font-size: clamp(1.1rem, 2.4vw, 1.45rem); line-height: 1.25 }
p { color: #dccdb4; font-size: 0.95rem }

/* It has to be on the screen while a quality or an arrival is dragged. */
.verdict { position: sticky; bottom: 0.5rem }

@media (max-width: 36rem) {
  .verdict { gap: 0.6rem; padding: 0.5rem 0.7rem }
  h3 { font-size: 1rem }
  p { font-size: 0.8rem; line-height: 1.3 }
}

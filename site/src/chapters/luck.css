.panel { --background: var(--card) }
h3 { font-size: 1.1rem }
b { font-size: 1.2rem }

.spread { display: flex; align-items: center; gap: 0.6rem; width: 100%; min-width: 8rem; padding-block: 0.7rem; color: var(--muted-foreground) }

.dots {
  position: relative;
  flex: 1;
  height: 2.4rem;
  border-inline: 1px solid var(--border);
  background: linear-gradient(var(--border), var(--border)) center / 100% 1px no-repeat;
}

.dots i {
  position: absolute;
  width: 0.55rem;
  height: 0.55rem;
  border: 1px solid #9a6a00;
  border-radius: 50%;
  background: var(--gold);
  opacity: 0.75;
  translate: -50% -50%;
  animation: land 0.3s ease-out;
}

@keyframes land { from { scale: 3; opacity: 0 } }

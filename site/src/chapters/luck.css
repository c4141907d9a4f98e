.panel { --background: var(--card) }
h3 { font-size: 1.1rem }
b { font-size: 1.2rem }

.spread { width: 100%; min-width: 8rem; padding: 0.7rem 0.8rem 1.5rem; color: var(--muted-foreground) }

.dots {
  position: relative;
  height: 2.4rem;
  background: linear-gradient(var(--border), var(--border)) center / 100% 1px no-repeat;
}

.mark { position: absolute; height: 100%; border-left: 1px solid var(--border) }
.mark small { position: absolute; top: calc(100% + 0.25rem); font-size: 0.7rem; white-space: nowrap; translate: -50% }

.dots i {
  position: absolute;
  width: 0.55rem;
  height: 0.55rem;
  border: 1px solid #9a6a00;
  border-radius: 50%;
  background: var(--gold);
  opacity: 0.75;
  translate: -50% -50%;
  animation: land 0.3s ease-out;
}

@keyframes land { from { scale: 3; opacity: 0 } }

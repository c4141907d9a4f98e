.window {
  height: calc(5 * var(--seat-height));
  overflow: hidden;
  border-top: 2px solid var(--input);
  background: linear-gradient(transparent calc(100% - 1px), var(--border) 0) 0 0 / 100% var(--seat-height);
  mask-image: linear-gradient(to right, black 70%, transparent 97%);
}

.curtain { display: flex; align-items: start }
.thread { flex: none; width: 1.25rem; animation: let-down 0.12s ease-out }

.thread span {
  display: grid;
  place-items: center;
  height: var(--seat-height);
  background: linear-gradient(var(--input), var(--input)) top / 1px 100% no-repeat;
}

.thread span:last-child { background-size: 1px 50% }

@keyframes let-down {
  from { clip-path: inset(0 0 100%) }
  to { clip-path: inset(0) }
}

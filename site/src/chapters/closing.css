h2 { font-size: clamp(1.45rem, 3vw, 2rem) }
h3 { margin-bottom: 0.4rem; font-size: 1.2rem }

.lessons { display: grid; grid-template-columns: repeat(auto-fit, minmax(min(17rem, 100%), 1fr)); gap: 1.5rem 2.5rem; margin-block: 1.25rem 3rem }
.lessons div { padding-top: 0.8rem; border-top: 3px solid var(--gold) }

footer { display: flex; flex-wrap: wrap; align-items: center; gap: 1rem 2.5rem }
footer button { max-width: 100%; white-space: normal }
footer small { flex: 1 1 24rem }

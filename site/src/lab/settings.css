/* The four settings go two to a row, or one on a phone. */
.settings { display: grid; grid-template-columns: repeat(auto-fit, minmax(clamp(40%, 19rem, 100%), 1fr)); align-items: center; gap: 1rem 2.25rem; padding-top: 1rem }
label { font-size: 0.9rem }
label:has(span) { gap: 0 }
label span { display: flex; justify-content: space-between }

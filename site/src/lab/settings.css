.settings { display: grid; grid-template-columns: repeat(auto-fit, minmax(min(19rem, 100%), 1fr)); align-items: center; gap: 1rem 2.25rem; padding-top: 1rem }
label { gap: 0; font-size: 0.9rem }
label span { display: flex; justify-content: space-between }

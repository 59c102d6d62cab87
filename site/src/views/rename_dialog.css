h2 :global(.spoken) { font-size: 1em; font-weight: 600 }
h3 { font-size: 0.9rem }

.offers { display: grid; grid-template-columns: repeat(auto-fill, minmax(14rem, 1fr)); gap: 0.5rem }
.offer { display: flex; align-items: center; justify-content: start; gap: 0.6rem; padding: 0.7rem; border: 1px solid var(--border); border-radius: var(--radius); font-size: 1.05rem; text-align: start }
.offer:hover { border-color: var(--picked); background: var(--muted) }

ul { display: grid; gap: 0.25rem; margin: 0; padding: 0; list-style: none }
li { margin: 0 }
li .spoken { display: inline-block; min-width: 3.5rem }

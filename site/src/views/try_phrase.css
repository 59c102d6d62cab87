input { height: auto; padding-block: 0.5rem; font: 1.75rem var(--font-spoken) }
article { display: grid; gap: 0.6rem; padding: 0.75rem 1rem 1rem }
ul { display: grid; gap: 0.4rem; margin: 0; padding: 0 }

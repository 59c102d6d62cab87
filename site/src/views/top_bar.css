header { display: flex; flex-wrap: wrap; align-items: center; justify-content: space-between; gap: 0.5rem 1rem; padding-block: 0.8rem; border-bottom: 1px solid var(--border) }
h1 { display: flex; align-items: center; gap: 0.6rem; font-size: 1.35rem; font-weight: 600; letter-spacing: 0 }
h1 :global(svg) { color: var(--reading-1) }
.row { --gap: 0.25rem }

form { display: grid; grid-template-columns: minmax(0, 1fr); gap: 1rem; max-width: none }

/* The buttons stay in view under a long preview. */
footer { position: sticky; bottom: -1.5rem; display: flex; flex-wrap: wrap; align-items: center; gap: 0.5rem; margin: 0 0 -1.5rem; padding-block: 0.75rem 1.25rem; background: var(--popover) }
.problem { flex: 1 1 8rem; font-size: 0.875rem }

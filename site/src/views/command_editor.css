input.phrase { height: auto; padding-block: 0.4rem; font: 1.5rem var(--font-spoken) }
.action { font-family: var(--font-mono) }
.columns { --column-width: 14rem; --gap: 1rem }
.unfinished { padding: 1.5rem; border: 1px dashed var(--border); border-radius: var(--radius); text-align: center }

.chips code { white-space: pre-line }
h3 { margin-bottom: -0.5rem; font-size: 0.9rem }

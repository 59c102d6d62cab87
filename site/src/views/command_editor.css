input.phrase { height: auto; padding-block: 0.4rem; font: 1.5rem var(--font-spoken) }
input.action { font-family: var(--font-mono) }
.syntax { margin-top: -0.6rem; font-size: 0.82rem }
.columns { --column-width: 14rem; --gap: 1rem }
.unfinished { padding: 1.5rem; border: 1px dashed var(--border); border-radius: var(--radius); text-align: center }

h3 { margin-bottom: -0.5rem; font-size: 0.9rem }
.expansions { display: flex; flex-wrap: wrap; gap: 0.35rem; margin: 0; padding: 0; list-style: none }
.expansions li { margin: 0; padding: 0.1rem 0.6rem; border: 1px solid var(--border); border-radius: var(--radius) }
.expansions li.more { align-self: center; border: 0 }
.expansions code { padding: 0; border: 0; background: none; color: var(--muted-foreground); font-size: 0.75rem }

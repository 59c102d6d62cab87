.app { max-width: 84rem; margin-inline: auto; padding: 0 1.5rem 6rem }
.body { display: grid; grid-template-columns: 16.5rem minmax(0, 1fr); align-items: start; gap: 2rem; padding-top: 0.75rem }
.body > :global(aside) { position: sticky; top: 0.75rem }
main { display: grid; grid-template-columns: minmax(0, 1fr); gap: 1rem; outline: 0 }

/* Tabs that don't fit go on to another line, so that no name is cut off. */
main :global([role="tablist"]) { flex-wrap: wrap; row-gap: 0; height: auto }

@media (max-width: 48rem) {
  .app { padding-inline: 0.75rem }
  .body { grid-template-columns: minmax(0, 1fr); gap: 0.75rem; padding-top: 0 }
  .body > :global(aside) { position: static }
}

.badge + .badge { margin-inline-start: 0.25rem }
.sheet-card { margin-inline: 0 }
.sheet-card :global(tr:has(.is-picked)) { --row-background: color-mix(in srgb, var(--label) 45%, var(--sheet)) }

.badge + .badge { margin-inline-start: 0.25rem }
.sheet-card :global(:is(th, td):first-child) { padding-inline-start: 0.9rem }
.sheet-card :global(:is(th, td):last-child) { padding-inline-end: 0.9rem }

.badge + .badge { margin-inline-start: 0.25rem }
.sheet-card { margin-inline: 0 }

.notice { display: flex; flex-wrap: wrap; align-items: center; gap: 0.5rem 1rem; margin-top: 0.75rem; padding: 0.6rem 0.75rem 0.6rem 1rem; border-radius: var(--radius); background: color-mix(in srgb, var(--reading-0) 11%, var(--paper)) }
.damaged { background: color-mix(in srgb, var(--reading-1) 14%, var(--paper)) }
p { flex: 1 1 18rem }
button { background: var(--sheet) }

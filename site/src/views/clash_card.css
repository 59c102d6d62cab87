.clash { display: grid; grid-template-columns: minmax(0, 1fr) minmax(0, 1fr); gap: 0.5rem 1.25rem; padding: 0.75rem 1rem 1rem }
.clash.is-guess { border: 1px dashed var(--guess) }

header { grid-column: 1 / -1; display: flex; flex-wrap: wrap; align-items: center; gap: 0.4rem 0.6rem }
header p { flex: 1 1 12rem; font-size: 0.875rem }

.example { display: grid; place-items: center; align-content: center; gap: 0.6rem }
.others { display: grid; gap: 0.3rem; font-size: 0.82rem; text-align: center; overflow-wrap: anywhere }
.others ul { justify-content: center }
.is-guess .others li:not(.more) { border: 1px dashed var(--guess) }
.alike { color: var(--guess) }

.readings { display: grid; align-content: center; gap: 0.4rem; margin: 0; padding: 0 }

.reading { display: flex; align-items: center; gap: 0.6rem; margin: 0; padding: 0.1rem 0 0.1rem 0.6rem; border-left: 3px solid var(--ink) }
.reading > div { flex: 1; min-width: 0; line-height: 1.35; overflow-wrap: anywhere }
.entries, .effect { font-size: 0.82rem }
.ink-0 { --ink: var(--reading-0) }
.ink-1 { --ink: var(--reading-1) }
.ink-2 { --ink: var(--reading-2) }

@media (max-width: 62rem) {
  .clash { grid-template-columns: minmax(0, 1fr); gap: 0.75rem }
}

.clash:has(> header :global(.is-picked)) { box-shadow: 0 0 0 2px var(--picked) }
.reading:has(:global(.is-picked)) { background: color-mix(in srgb, var(--label) 45%, transparent) }

@media (max-width: 36rem) {
  header { justify-content: space-between }
  header p { order: 1; flex-basis: 100% }
  header .badge { margin-inline-end: auto }
}

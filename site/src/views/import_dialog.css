:global(.chooser) { display: flex; flex-wrap: wrap; align-items: center; gap: 0.5rem 1rem; padding: 1rem; border: 1px dashed var(--border); border-radius: var(--radius) }
.stats { grid-template-columns: repeat(auto-fit, minmax(7rem, 1fr)); margin: -0.6rem 0 0 }

section { display: grid; grid-template-columns: minmax(0, 1fr); gap: 0.4rem }
h3 { font-size: 0.9rem }
section:global(.lost) h3 { color: var(--reading-1) }

.notes { margin: 0; padding: 0; font-size: 0.875rem; overflow-wrap: anywhere }
.notes li { display: grid; grid-template-columns: 13rem minmax(0, 1fr); gap: 0 1rem; margin: 0; padding-block: 0.3rem; border-top: 1px solid var(--border); white-space: pre-line }

@media (max-width: 36rem) {
  .notes li { grid-template-columns: minmax(0, 1fr) }
}

article { display: grid; gap: 0.6rem; padding: 0.75rem 1rem 1rem }
article > header { display: flex; align-items: center; gap: 0.6rem }
article > header p { flex: 1; font-size: 0.875rem }
h3 { color: var(--primary-text); font: italic 1.3rem var(--font-spoken); overflow-wrap: anywhere }
.confusable { font-size: 0.875rem }
article:has(:global(.is-picked)) { box-shadow: 0 0 0 2px var(--picked) }

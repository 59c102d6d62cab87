ul { display: grid; grid-template-columns: repeat(auto-fill, minmax(min(18rem, 100%), 1fr)); gap: 0.5rem; margin: 0; padding: 0 }
li { display: flex; align-items: center; gap: 0.6rem; margin: 0; padding: 0.5rem 0.4rem 0.5rem 0.7rem }
li > div { flex: 1; min-width: 0; line-height: 1.3; overflow-wrap: anywhere }
small { display: block }
li:has(:global(.is-picked)) { box-shadow: 0 0 0 2px var(--picked) }

form { display: flex; flex-flow: row wrap; align-items: center; gap: 0.5rem; max-width: none }
input { flex: 0 1 24rem; width: auto; min-width: 0 }

ul { display: grid; grid-template-columns: repeat(auto-fill, minmax(10.5rem, 1fr)); gap: 0.5rem; margin: 0; padding: 0 }
li { display: flex; align-items: center; gap: 0.6rem; min-height: 3.4rem; margin: 0; padding: 0.3rem 0.4rem 0.3rem 0.7rem }
li > div { flex: 1; min-width: 0; line-height: 1.2; overflow-wrap: anywhere }
small { display: block }
li:has(:global(.is-picked)) { box-shadow: 0 0 0 2px var(--picked) }

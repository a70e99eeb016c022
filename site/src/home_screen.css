.cluster-cards { display: grid; grid-template-columns: repeat(auto-fill, minmax(16rem, 1fr)); gap: 1.25rem; padding: 0; list-style: none }
.cluster-cards:empty { display: none }
.cluster-cards li { display: grid; margin: 0 }
.cluster-card { display: grid; grid-template-rows: auto 1fr auto; gap: .5rem; justify-items: start; color: inherit; text-decoration: none; overflow-wrap: anywhere }
.cluster-card:hover { border-color: var(--primary) }
.halves { padding-block: 1.5rem }

.cluster-cards { display: grid; grid-template-columns: repeat(auto-fill, minmax(17rem, 1fr)); gap: 1rem; padding: 0; list-style: none }
.cluster-cards:empty { display: none }
.cluster-cards li { display: grid; margin: 0 }
.cluster-card { display: grid; gap: .5rem; justify-items: start; color: inherit; text-decoration: none; overflow-wrap: anywhere }
.cluster-card:hover { border-color: var(--primary) }

/* The words that change never wrap, and the columns don't follow them. */
.movers p { margin: 0; color: var(--muted-foreground); white-space: nowrap; overflow: hidden; text-overflow: ellipsis }
.movers .last { color: var(--primary); font-weight: 600 }
.movers ul { display: grid; grid-template-columns: repeat(auto-fill, minmax(6.5rem, 1fr)); gap: 0 .4rem; margin: 0; padding: 0; list-style: none; font-size: .85rem }
.movers li { margin: .35rem 0 0 }
.movers bdi { color: var(--seat); font-family: var(--font-heading); font-weight: 600; overflow-wrap: anywhere }
.movers small { display: flex; align-items: center; gap: .2rem; font-size: inherit; color: var(--muted-foreground); white-space: nowrap }
.movers .moved { color: var(--foreground) }

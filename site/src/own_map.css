.facts { display: flex; justify-content: space-between; margin: 0 }
.facts > :last-child { text-align: end }
.facts dd { margin: 0; font: 700 1.7rem var(--font-heading); color: var(--seat, var(--foreground)) }

@media (min-width: 48rem) and (min-height: 46rem) {
  .own-map { position: sticky; top: 4.5rem }
}

/* On a phone the figures stay at the top, and the drawing goes below the notes. */
@media (max-width: 44rem) {
  .own-map { display: contents }
  .drawing { order: 1; scroll-margin-block: 4rem 1rem }
}

.sender { display: flex; flex-wrap: wrap; justify-content: center; align-items: center; gap: .25rem .5rem; font-size: .85rem; font-weight: 400; color: var(--muted-foreground) }
.sender select { width: auto }

.facts { display: flex; justify-content: space-between; margin: 0 }
.facts > :last-child { text-align: end }
.facts dd { margin: 0; font: 700 1.7rem var(--font-heading); color: var(--seat, var(--foreground)) }

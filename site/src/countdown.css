.countdown { display: flex; align-items: center; gap: .4rem; margin: 0; font: 700 1.4rem var(--font-heading) }

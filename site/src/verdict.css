.verdict { display: flex; flex-wrap: wrap; align-items: center; gap: 1rem 1.25rem }
.verdict > div { flex: 1 1 14rem }
.verdict > span :global(svg) { width: 2.75rem; height: 2.75rem }
h1 { font-family: var(--font-heading) }

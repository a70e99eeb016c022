h1 { font-family: var(--font-heading) }
.progress { display: flex; gap: .3rem; align-self: center }
.progress span { width: 1.6rem; height: .45rem; border-radius: 1rem; background: var(--border) }
.progress .done { background: var(--muted-foreground) }
.progress .current { background: var(--primary) }

.roster { padding: 0; list-style: none }
.roster li { display: flex; align-items: center; gap: .6rem; min-height: 2.6rem; margin: 0; border-bottom: 1px solid var(--border); color: var(--seat) }
.roster strong { font-family: var(--font-heading) }
.invite-code { font: 700 1.35rem var(--font-heading); letter-spacing: .15em; user-select: all }

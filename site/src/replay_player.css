.controls { --gap: .5rem 1.25rem }
.controls > button { min-width: 10.5rem }
.controls :global([role=tablist]) { flex: 1 1 20rem; gap: 0 }
.controls :global([role=tab]) { flex: 1 1 auto; justify-content: center; padding-inline: .25rem; font-family: var(--font-heading); font-size: min(1em, 3.8vw) }
.report { grid-template-columns: 1fr }
.mistake { font-size: .9rem }

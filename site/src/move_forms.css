.move { border-color: color-mix(in srgb, var(--primary) 55%, transparent) }
.move .input input { font-family: var(--font-heading); min-height: 2.5rem }
.phrases { --gap: .4rem }
.choices { --choice-width: 8.75rem }
.report label:has(:checked) { border-color: var(--vanished); background: color-mix(in srgb, var(--vanished) 14%, transparent) }
.report label:has(:checked)::before { content: "✕" / ""; color: var(--vanished) }

.move { border-color: color-mix(in srgb, var(--primary) 55%, transparent) }
.move .input input { font-family: var(--font-heading); min-height: 2.5rem }
.phrases { --gap: .4rem }
.choices { --choice-width: 8.75rem }
.report label:has(:checked) { border-color: var(--vanished); background: color-mix(in srgb, var(--vanished) 14%, transparent) }
.report label:has(:checked)::before { content: "✕" / ""; color: var(--vanished) }

/* It keeps its line while it's empty, so that the buttons don't move as typing begins. */
.preview { display: flex; align-items: baseline; gap: .6rem; min-height: 1.5em; font-size: .9rem }
.preview > span { flex: none }
.preview ul { display: flex; flex-wrap: wrap; gap: 0 1rem; margin: 0; padding: 0; list-style: none }
.preview li { margin: 0 }

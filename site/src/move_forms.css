.move { position: relative; border-color: color-mix(in srgb, var(--primary) 55%, transparent) }
.move .input input { font-family: var(--font-heading); min-height: 2.5rem }
.phrases { --gap: .4rem }
.links { max-height: 9.5rem; overflow-y: auto }
.choices { --choice-width: 8.75rem; scroll-margin-top: 6rem }
.report label { text-align: center }
.report label:has(:checked) { border-color: var(--vanished); background: color-mix(in srgb, var(--vanished) 14%, transparent) }
.report label:has(:checked)::before { content: "✕"; position: absolute; inset: .1rem .4rem auto auto; color: var(--vanished) }

.preview { display: flex; align-items: baseline; gap: .6rem; font-size: .9rem }
.preview > span { flex: none }
.preview ul { display: flex; flex-wrap: wrap; gap: 0 1rem; margin: 0; padding: 0; list-style: none }
.preview li { margin: 0 }

@import "stet/look";

/* A server room at night: dark racks and amber lights. */
@palette { color: #fbbf24; gray: cool }

:root {
  --font-size: 15px;
  --font-heading: ui-monospace, "SF Mono", "Cascadia Mono", Menlo, Consolas, "DejaVu Sans Mono", monospace;
  --arrived: #4ade80;
  --vanished: #f87171;
}

/* Each player has a color, and none is the green or the red of a note's fate. */
.seat-0 { --seat: #38bdf8 }
.seat-1 { --seat: #f9a8d4 }
.seat-2 { --seat: #fdba74 }
.seat-3 { --seat: #a78bfa }
.seat-4 { --seat: #5eead4 }
.seat-5 { --seat: #e2e88a }
.seat-6 { --seat: #cbd5e1 }

.halves { display: grid; grid-template-columns: repeat(auto-fit, minmax(min(21rem, 100%), 1fr)); gap: 1.25rem; align-items: start }
.eyebrow { font: 600 .78rem var(--font-heading); letter-spacing: .08em; text-transform: uppercase; color: var(--muted-foreground) }
.brand { font-family: var(--font-heading); font-size: min(1rem, 3.3vw); white-space: nowrap }
.account-link { color: inherit; text-decoration: none }
.rules { outline: none }
h1 { overflow-wrap: anywhere }

/* Radio buttons that look like a row of keys. */
.choices { display: grid; grid-template-columns: repeat(auto-fit, minmax(var(--choice-width, 6rem), 1fr)); gap: .5rem; padding: 0; border: 0 }
.choices legend { margin-bottom: .6rem; padding: 0; font-weight: 600 }
.choices label { position: relative; display: flex; flex-wrap: wrap; gap: 0 .4rem; justify-content: center; align-items: center; margin: 0; padding: .6rem .3rem; border: 1px solid var(--border); border-radius: var(--radius); color: var(--seat, inherit); font: 600 1rem/1.4 var(--font-heading); cursor: pointer }
.choices small { flex-basis: 100%; text-align: center; font-family: var(--font-sans) }
.choices label:hover { border-color: currentColor }
.choices label:has(:checked) { border-color: var(--primary); background: color-mix(in srgb, var(--primary) 14%, transparent) }
.choices label:has(:focus-visible) { outline: 2px solid var(--ring); outline-offset: 2px }
.choices input { position: absolute; inset: 0; width: 100%; height: 100%; margin: 0; opacity: 0; cursor: pointer }

.notes { display: grid; gap: .5rem; margin: .5rem 0 0; padding: 0; list-style: none }
.notes li, .note p { margin: 0 }
.note { display: grid; grid-template-columns: 1fr auto; gap: .15rem .5rem; padding: .55rem .8rem; border: 1px solid var(--border); border-radius: var(--radius); background: var(--card) }
.note .route, .note .remark { font-size: .85rem; color: var(--muted-foreground) }
.note .words { grid-column: 1 / -1; font-family: var(--font-heading); overflow-wrap: anywhere }
.note.received { background: color-mix(in srgb, var(--seat) 12%, var(--card)); border-color: color-mix(in srgb, var(--seat) 45%, transparent) }
.note.sent, .note.vanished { border-style: dashed; background: none; color: var(--muted-foreground) }
.note.arrived .remark { color: var(--arrived) }
.note.vanished { border-color: color-mix(in srgb, var(--vanished) 60%, transparent) }
.note.vanished .remark { color: var(--vanished) }
.silence { color: var(--muted-foreground); font-style: italic }
.player-name { color: var(--seat); font-family: var(--font-heading) }

.legend { display: flex; flex-wrap: wrap; justify-content: center; gap: .25rem 1rem; font-size: .85rem; color: var(--muted-foreground) }
.legend span::before { margin-inline-end: .35rem; font-weight: 700 }
.legend .arrived::before { content: "→"; color: var(--arrived) }
.legend .hearsay::before { content: "─▷" }
.legend .unknown::before { content: "⇢"; color: var(--primary) }
.legend .vanished::before { content: "✕"; color: var(--vanished) }

.sign-in { width: 100%; max-width: 24rem; margin-inline: auto }
.sign-in button { width: 100% }
.signed-out { visibility: hidden }
.sign-in-again { width: 26rem; border: 0; background: none; box-shadow: none }
.sign-in-again[open] { display: grid; gap: 1rem }
.sign-in-again > .row { order: -1 }
.sign-in-again::backdrop { background: var(--background) }

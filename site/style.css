@import "stet/look";

/* A server room at night: dark racks and amber lights. */
@palette { color: #fbbf24; gray: cool }

:root {
  --font-size: 15px;
  --font-heading: ui-monospace, "SF Mono", "Cascadia Mono", Menlo, Consolas, "DejaVu Sans Mono", monospace;
  --arrived: #4ade80;
  --vanished: #f87171;
}

/* Each player has a color, and none is the green or the red of a note's fate. */
.seat-0 { --seat: #38bdf8 }
.seat-1 { --seat: #f9a8d4 }
.seat-2 { --seat: #fdba74 }
.seat-3 { --seat: #a78bfa }
.seat-4 { --seat: #5eead4 }
.seat-5 { --seat: #e2e88a }
.seat-6 { --seat: #cbd5e1 }

.halves { display: grid; grid-template-columns: repeat(auto-fit, minmax(min(21rem, 100%), 1fr)); gap: 1.25rem; align-items: start }
.eyebrow { font: 600 .78rem var(--font-heading); letter-spacing: .08em; text-transform: uppercase; color: var(--muted-foreground) }
.brand { font-family: var(--font-heading) }
.account-link { color: inherit; text-decoration: none }
h1 { overflow-wrap: anywhere }

.sign-in { width: 100%; max-width: 24rem; margin-inline: auto }
.sign-in button { width: 100% }
.signed-out { visibility: hidden }
.sign-in-again { width: 26rem; border: 0; background: none; box-shadow: none }
.sign-in-again[open] { display: grid; gap: 1rem }
.sign-in-again > .row { order: -1 }
.sign-in-again::backdrop { background: var(--background) }
fieldset[name=code] { display: contents }

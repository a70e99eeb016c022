.name { font-family: var(--font-heading); white-space: normal; overflow-wrap: anywhere }

/* All five columns stay in view on a phone. A name wraps only if its letters are very wide. */
@media (max-width: 30rem) {
  .luck :global(:is(th, td)) { padding-inline: .5rem 0; font-size: .85rem }
  .luck :global(:is(th, td):first-child) { padding-inline: 0 }
}

.parts { display: grid; grid-template-columns: minmax(0, 1fr) minmax(0, 2.8fr); gap: 1rem; align-items: start }
fieldset { display: grid; gap: .5rem; min-width: 0 }
fieldset > button { justify-self: start; margin-top: .25rem }
h2 { margin: 0 }
input, select { width: 100% }

.station-row, .item-row { display: grid; gap: .5rem; align-items: start }
.station-row { grid-template-columns: minmax(0, 1fr) 5rem 2rem }
.item-row { grid-template-columns: minmax(0, 3fr) minmax(0, 2fr) repeat(3, 5.5rem) minmax(0, 3fr) 2rem }
.next > span { display: none }
.headings, .next > span { color: var(--muted-foreground); font-size: .8rem }

@media (width < 76rem) { .parts { grid-template-columns: minmax(0, 1fr) } }

/* On a phone, an item's name gets a line of its own, and so does its next step. */
@media (width < 48rem) {
  .item-row { grid-template-columns: minmax(0, 1fr) repeat(3, 4rem) }
  .item-row:not(.headings) { padding-top: .5rem; border-top: 1px solid var(--border) }
  .item-row > :first-child { grid-column: 1 / -1 }
  .item-row.headings > :is(:first-child, :last-child) { display: none }
  .next { grid-column: 1 / -2; display: grid; grid-template-columns: auto minmax(0, 1fr); gap: 0 .5rem; align-items: center }
  .next > span { display: block }
  .next > :global(:not(span)) { grid-column: 2 }
  .next + :global(button) { justify-self: end }
}

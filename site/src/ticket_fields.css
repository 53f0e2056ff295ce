.parts { display: grid; grid-template-columns: minmax(0, 1fr) minmax(0, 2fr); gap: 1rem; align-items: start }
fieldset { display: grid; gap: .5rem; min-width: 0 }
fieldset > button { justify-self: start; margin-top: .25rem }
h2 { margin: 0 }
input, select { width: 100% }

.station-row, .item-row { display: grid; gap: .5rem; align-items: start }
.station-row { grid-template-columns: minmax(0, 1fr) 5rem 2rem }
.item-row { grid-template-columns: minmax(0, 3fr) minmax(0, 2fr) 6rem 6rem 2rem }
.headings { color: var(--muted-foreground); font-size: .8rem }

@media (width < 60rem) { .parts { grid-template-columns: minmax(0, 1fr) } }

/* On a phone, an item's name gets a line of its own. */
@media (width < 40rem) {
  .item-row { grid-template-columns: minmax(0, 1fr) 4rem 4rem 2rem }
  .item-row:not(.headings) { padding-top: .5rem; border-top: 1px solid var(--border) }
  .item-row > :first-child { grid-column: 1 / -1 }
  .item-row.headings > :first-child { display: none }
}

.rail {
  display: grid;
  grid-template-columns: repeat(auto-fill, minmax(16rem, 1fr));
  row-gap: 1.5rem;
  margin: .75rem 0 0;
  padding: 0;
  list-style: none;
}

.rail > li { margin: 0; padding-inline: .625rem; border-top: .5rem solid var(--input) }

/* The mask gives the paper its torn edge. */
.ticket {
  position: relative;
  padding: 1rem 1rem 1.5rem;
  background: var(--warning-soft);
  mask: conic-gradient(from -45deg at bottom, transparent, #000 1deg 89deg, transparent 90deg) 50% / 14px 100%;
}

.ticket:hover, .ticket:focus-within { background: var(--selected) }
.ticket h3 { margin: 0; font-size: 1.15rem }
.ticket h3 a { color: inherit; text-decoration: none }
.ticket h3 a::after { content: ""; position: absolute; inset: 0 }

.ticket ul {
  margin: .75rem 0;
  padding: .75rem 0;
  border-block: 1px dashed var(--input);
  font: .8125rem / 1.6 ui-monospace, "SF Mono", Menlo, Consolas, monospace;
}

.ticket li { display: flex; justify-content: space-between; gap: 1rem; margin: 0 }
.ticket li > :last-child { color: var(--muted-foreground); white-space: nowrap }
.ticket footer { display: flex; align-items: center; justify-content: space-between; gap: .5rem }
.notes { position: relative; display: flex; align-items: center; gap: .3rem; font-size: .8125rem }

/* It's positioned so that it lies above the title's link, which covers the whole card. */
.class-best { position: relative; display: block; width: fit-content; margin-top: .5rem; font-size: .8125rem }

.controls { display: grid; grid-template-columns: auto auto 1fr; align-items: center; gap: .75rem }
.controls input { width: 100% }
h2, h3, p { margin: 0 }
.call span { margin-inline-start: .5rem; font-family: var(--font-heading); font-size: 1.15rem; font-style: italic }
.call { min-height: 1.75rem; line-height: 1.75rem }

.kitchen { display: flex; flex-wrap: wrap; gap: .75rem }
.place { flex: 1 1 12rem; padding: .6rem .75rem .75rem; border-radius: var(--radius); background: var(--secondary) }
.place h3 { display: flex; justify-content: space-between; font-size: .75rem; letter-spacing: .05em; text-transform: uppercase }
.place small { color: inherit; font-size: .75rem; white-space: nowrap }
.place ul { display: grid; gap: .3rem; min-height: 2rem; margin: .5rem 0 0; padding: 0; list-style: none }
.place li { display: flex; align-items: center; justify-content: space-between; gap: .5rem; min-height: 2rem; margin: 0; padding: .2rem .6rem; border-radius: .3rem; background: var(--card) }

.place .on { background: var(--primary); color: var(--primary-foreground) }
.place .free { border: 1px dashed var(--input); background: none }
.crowded { background: var(--destructive-soft); color: var(--destructive); box-shadow: inset 0 0 0 2px var(--destructive) }
.aside { flex-basis: 100%; border: 2px dotted var(--input); background: none }
.aside li { background: var(--secondary) }
.pass { flex-basis: 100%; background: var(--warning-soft) }
.aside ul, .pass ul { display: flex; flex-wrap: wrap }
.place .cold { background: var(--cold); color: white }

/* A contrast theme removes the colors that mark these faults. */
@media (forced-colors: active) { .crowded, .place .cold { outline: 2px solid; outline-offset: -2px } }

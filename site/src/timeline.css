.timeline {
  padding: .75rem 1rem;
  border: 1px solid var(--border);
  border-radius: var(--radius);
  background: var(--card);
  font-variant-numeric: tabular-nums;
  print-color-adjust: exact;
}

.line { display: grid; grid-template-columns: var(--label-width, 10.5rem) 4.75rem 1fr; align-items: center }
.with-steps-or-rests { --label-width: 13.5rem }
.station { border-top: 1px solid var(--border) }
.label { display: grid; padding-block: .2rem; padding-inline-end: .5rem; line-height: 1.25 }
.label b { font-weight: 500 }
.label small { color: var(--muted-foreground); font-size: .75rem }
.label .next { color: var(--foreground) }
.label .badge { padding-block: 0 }
.start { padding-right: .75rem; text-align: center }

/* Time runs from left to right in any language. */
.lane {
  position: relative;
  isolation: isolate;
  align-self: stretch;
  min-height: 2.4rem;
  direction: ltr;
  background: linear-gradient(to right, var(--border) 1px, transparent 1px) 0 0 / calc(100% / var(--ticks)) 100%;
}

.lane > div { position: absolute; top: 0; bottom: 0; width: var(--span); display: grid; place-items: center; font-size: .75rem; white-space: nowrap }

.axis { align-items: end; color: var(--muted-foreground); font-size: .75rem }
.axis .lane { min-height: 2.75rem; background: none }
.lane > .tick { place-content: end center }
.lane > .flag { place-content: start end; bottom: 1.2rem; min-width: 6rem; color: var(--background); font-weight: 600 }
.flag span { padding: .15rem .5rem; border-radius: .25rem .25rem 0 .25rem; background: var(--foreground) }
.served { border-left: 2px solid var(--foreground); pointer-events: none }

.load-line .label { grid-column: span 2; display: flex; flex-wrap: wrap; align-items: baseline; gap: 0 .5rem }
.load-line b { color: var(--primary-text); font-weight: 700; letter-spacing: .05em; text-transform: uppercase; font-size: .75rem }
.load-line .lane { min-height: 1.9rem }

/* A station's stretch has a gap at each end. An overfull one's gaps are clear, or they'd cover the mark beside it. */
.lane > .load { --end-gap: 1px; inset-block: .4rem .3rem }
.within-room { border-inline: var(--end-gap) solid var(--card); background: var(--accent) }
.lane > .overfull { border-inline: var(--end-gap) solid transparent; background-clip: padding-box }
.overfull { background: var(--destructive-fill); color: var(--destructive-foreground); font-weight: 700 }
.crowding { background: var(--destructive-soft) }

.lane > .cooking { inset-block: calc(50% - .8rem); font-weight: 600 }
.cooking { border-radius: .3rem; background: var(--primary); color: var(--primary-foreground) }
.movable .lane > .cooking { cursor: grab; touch-action: none; user-select: none }
.movable .lane > .cooking:hover { background: var(--primary-hover) }
.movable .lane > .cooking:active { cursor: grabbing }
.lane > .waiting, .lane > .too-long { inset-block: calc(50% - .5rem) }
.waiting { background: repeating-linear-gradient(135deg, var(--warning-mark) 0 2px, var(--warning-soft) 2px 6px) }
.too-long { background: var(--cold); color: white; font-weight: 700; line-height: 1 }
.lane > .resting { inset-block: calc(50% - .65rem); line-height: 1 }
.resting { border: 2px dotted var(--primary-text); border-radius: .3rem; background: var(--card); color: var(--primary-text) }

/* This goes under a step's bar, which can still be read and dragged. A step's lane always has room for it. */
.lane > .too-early { inset-block: calc(50% + .8rem) auto; height: .8rem }
.too-early { background: var(--early); color: white; font-weight: 700; line-height: 1 }
.step .lane { min-height: 3.3rem }

/* A minute can be less than a pixel. So a fault's mark grows around its middle until it has 4 pixels of color, and lies over everything else. */
.lane > :is(.fault, .crowding) { --least: calc(4px + 2 * var(--end-gap, 0px)); min-width: var(--least); margin-left: min(0px, (var(--span) - var(--least)) / 2) }
.lane > .fault { z-index: 1; pointer-events: none }

/* A figure that doesn't fit is left out. The list of faults has it too. */
.load, .cooking, .resting, .too-long, .too-early { container-type: inline-size }
@container (width < 2.3rem) { .cooking span, .resting span { display: none } }
@container (width < 1.1rem) { .load span, .too-long span, .too-early span { display: none } }

.legend { display: flex; flex-wrap: wrap; gap: .25rem 1.25rem; margin: 0; padding: .75rem 0 0; border-top: 1px solid var(--border); list-style: none }
.legend li { display: flex; align-items: center; gap: .4rem; margin: 0; color: var(--muted-foreground); font-size: .75rem }
.legend i { width: 1.25rem; height: .7rem; border-radius: 2px }

/* A contrast theme would remove every fill. So the plan is drawn in the theme's own ink and paper, and each fault keeps its color, with an edge of ink. */
@media (forced-colors: active) {
  .lane, .legend i {
    forced-color-adjust: none;
    color: CanvasText;
    --foreground: CanvasText;
    --background: Canvas;
    --card: Canvas;
    --accent: Canvas;
    --primary: CanvasText;
    --primary-hover: Highlight;
    --primary-text: CanvasText;
    --primary-foreground: Canvas;
    --warning-mark: CanvasText;
    --warning-soft: Canvas;
  }

  .within-room { box-shadow: inset 0 0 0 1px CanvasText }
  .fault { border-block: 1px solid CanvasText }
}

/* On a phone, each lane gets the whole width, under its name. */
@media (width < 44rem) {
  .line { grid-template-columns: 1fr 4.75rem }
  .lane { grid-column: span 2; min-height: 2.1rem }
  .label { display: flex; flex-wrap: wrap; align-items: baseline; column-gap: .5rem }
  .with-steps-or-rests .item-line small + small { flex-basis: 100% }
  .start { padding: 0; text-align: end }
  .timeline:not(.movable) .start::before { content: "Start "; color: var(--muted-foreground); font-size: .75rem }
  .axis > :not(.lane) { display: none }
}

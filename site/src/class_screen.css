/* An order's title wraps, and the first order's column has as much room as the others. */
.class-results :global(:is(thead th, thead th *)) { white-space: normal; overflow-wrap: anywhere }
@media (width > 48rem) { .class-results :global(tr > :nth-child(3)) { padding-inline-start: .75rem } }

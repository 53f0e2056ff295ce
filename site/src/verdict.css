.verdict { display: flex; align-items: center; gap: .5rem; margin: 0; color: var(--destructive); font-size: 1.1rem; font-weight: 600 }
@media (width < 44rem) { .verdict { font-size: .95rem } }
.verdict.clean { color: var(--success) }

.faults { display: grid; grid-template-columns: repeat(auto-fill, minmax(min(24rem, 100%), 1fr)); gap: .4rem 1.5rem; margin: 0; padding: 0; list-style: none }
.faults:empty { display: none }
.faults li { display: flex; gap: .5rem; margin: 0 }
.faults :global(svg) { flex: none; margin-top: .15rem }
.hot { color: var(--destructive) }
.cold { color: var(--cold) }
.early { color: var(--early) }

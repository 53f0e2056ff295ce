form { max-width: none; gap: 0 }

/* The verdict stays in sight while a long order scrolls under it. */
.toolbar { position: sticky; top: 3.25rem; z-index: 1; display: flex; flex-wrap: wrap; align-items: center; justify-content: space-between; gap: .5rem 1rem; padding-block: .5rem; background: var(--background) }
form input { scroll-margin-top: 9rem }
.buttons { display: flex; align-items: center; gap: .25rem }
.buttons > :last-child { margin-inline-start: auto }
.hint { max-width: none; margin-bottom: -.5rem }

/* Each part has a line of its own, so that a change of verdict doesn't move a bar that's held. */
@media (width < 60rem) { .buttons { width: 100% } }

/* With steps, a verdict can have three parts, which take two lines on a phone. */
@media (width < 76rem) { .with-steps .buttons { width: 100% } }
@media (width < 44rem) {
  .with-steps .toolbar > :global(.verdict) { min-height: 3rem }
  .with-steps input { scroll-margin-top: 10.5rem }
}

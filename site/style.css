@import "stet/look";

/* The build works out the page's colors from this one. `stet doc PAGE-PARTS.look` has the other settings, and the classes. */
@palette { color: #1f5c4d; gray: warm }

:root { --font-heading: "Iowan Old Style", Charter, Georgia, serif; --cold: #2f6fd6; --early: #a23bc4 }

.brand { font-family: var(--font-heading) }
.account { display: flex; align-items: center; gap: .5rem; color: inherit; text-decoration: none }
.account .wide-only { max-width: 12vw; overflow: hidden; text-overflow: ellipsis; white-space: nowrap }

/* A long name wraps wherever it's shown, except in a table, which scrolls. */
main { overflow-wrap: anywhere }
main table { overflow-wrap: normal }

/* Keeps whatever has the focus clear of the header, and of a phone's nav. */
main :is(a, button, input, select, textarea) { scroll-margin-block: 4.5rem }

.short-form { max-width: 28rem }

.sign-in { width: 100%; max-width: 24rem; margin: 6vh auto 0 }
.sign-in hgroup { text-align: center }
.sign-in hgroup svg { width: 3rem; height: 3rem; margin-inline: auto; color: var(--primary-text) }
.sign-in button { width: 100% }
.signed-out { visibility: hidden }
.sign-in-again { width: 26rem; border: 0; background: none; box-shadow: none }
.sign-in-again[open] { display: grid; gap: 1rem }
.sign-in-again > .row { order: -1 }
.sign-in-again::backdrop { background: var(--background) }
fieldset[name=code] { display: contents }

/* A list of plans, beside the one that's chosen. */
.browser { display: grid; grid-template-columns: 15rem minmax(0, 1fr); gap: 1.5rem; align-items: start }
.choices { display: grid; gap: .25rem; max-height: 40rem; margin: 0; padding: 0; overflow: auto; list-style: none }
.choices li { margin: 0 }
.choices button { display: grid; gap: .1rem; justify-content: stretch; width: 100%; padding: .6rem .75rem; border-radius: var(--radius); text-align: start; white-space: normal; overflow-wrap: anywhere; outline-offset: -2px }
.choices button:hover { background: var(--secondary) }
.choices button[aria-pressed=true] { background: var(--selected) }

@media (width < 60rem) {
  .browser { grid-template-columns: minmax(0, 1fr) }
  .choices { grid-auto-flow: column; grid-auto-columns: 13rem }
}

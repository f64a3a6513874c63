@import "stet/look";

@palette { color: #2f6b3f; gray: warm }

:root {
  --font-heading: "Iowan Old Style", Charter, Georgia, serif;
  --font-size: 15px;
  --route: light-dark(#2f6b3f, #7cc48c);
  --detour: light-dark(#c26a00, #f2a93b);
  --sight: light-dark(#7a3fb0, #c9a2f2);
  --closed: light-dark(#c22f2f, #f27d72);
}

h2, h3 { font-family: var(--font-heading) }
h2 { font-size: 1.3rem }
.card p, .alert p, form p, li p { margin-block: 0 }
/* What people type may have nowhere to break, as a link hasn't. */
:is(h1, h2, h3, p, label, .list, .segmented button, .stretch, .ways-on) { overflow-wrap: anywhere }
.segmented { max-width: 100% }
.segmented button { flex: auto; height: auto; white-space: normal }
.brand { font-family: var(--font-heading); font-size: 1.15rem }
nav .badge { border-radius: 1rem; background: var(--closed); color: var(--background) }
.narrow form.card { max-width: none }
.account { display: flex; align-items: center; gap: .5rem; color: inherit; text-decoration: none }

/* Fields side by side, for as long as they fit. */
.fields { display: grid; grid-template-columns: repeat(auto-fit, minmax(8.5rem, 1fr)); gap: 1rem; align-items: start }
.controls, .day-picker { display: flex; flex-wrap: wrap; align-items: end; gap: .75rem 1rem }
.day-picker .link { min-height: 2.1rem }
.row-buttons { display: inline-flex; gap: .25rem }

/* Words on the left, and drawings that stay in view on the right. A phone has the drawings first. */
.beside { display: grid; gap: 1.5rem 2.5rem; align-items: start; margin-top: 1.5rem }
.beside > * { min-width: 0 }
.drawings { display: grid; gap: 1rem }
.drawings figure { margin: 0; break-inside: avoid }
.drawings figcaption { font-size: .8rem; color: var(--muted-foreground) }
@media screen and (min-width: 60rem) {
  .beside { grid-template-columns: 5fr 6fr }
  .beside > .drawings { order: 1 }
}
@media screen and (min-width: 60rem) and (min-height: 50rem) { .beside > .drawings { position: sticky; top: 4.5rem } }

.drawings .totals { grid-template-columns: repeat(auto-fit, minmax(7rem, 1fr)); gap: 1rem }
.drawings .totals dd { font-size: 1.25rem }

/* Closures and reports, one under another. */
.cards { display: grid; gap: .75rem; margin: 0; padding: 0; list-style: none }
.cards:empty { display: none }
.cards > li { display: grid; gap: .3rem; margin: 0; overflow-wrap: anywhere }
.cards h3 { font-size: 1.15rem }
.cards .reply { padding-inline-start: .75rem; border-inline-start: 3px solid var(--border) }
.cards .days { font-weight: 600 }
.correction .stack { gap: .3rem }
.correction :is(h4, p) { margin-block: 0; color: var(--foreground) }
.reporter-address { padding: .1em .4em; border: 1px solid var(--border); border-radius: var(--radius); color: var(--foreground); font-weight: 600 }

.missed-sights { color: var(--sight); font-weight: 600; overflow-wrap: anywhere }

/* What was typed in a form that has since gone. */
.shell > .draft { width: min(51rem, 100% - 2rem); margin: 1.5rem auto 0; overflow-wrap: anywhere }
.draft button + button { margin-inline-start: .5rem }

.lone-map { width: 100%; max-width: 42rem; margin-inline: auto }

.closure-alert .stack { gap: .35rem; overflow-wrap: anywhere }
.closure-alert h2 { font-size: 1.1rem }
.closure-alert p { max-width: none; color: var(--foreground) }

@media print {
  .screen-only { display: none }
  .drawings { grid-template-columns: 1fr 1fr; align-items: start }
}
@media screen { .paper-only { display: none } }

/* A junction's number on a walk. */
.stop {
  --size: 1.6rem;
  display: grid; place-items: center; flex: none; width: var(--size); height: var(--size);
  border-radius: 50%; background: var(--foreground); color: var(--background);
  font-size: calc(var(--size) * .55); font-weight: 600; line-height: 1; print-color-adjust: exact;
}
/* A sight's is square, so that it stands out without its color too. */
.stop.sight { border-radius: 18%; background: var(--sight) }

/* The grades have the colors of ski runs, which most walkers know. */
.grade::before { content: ""; width: .55em; height: .55em; border-radius: 50%; background: var(--grade) }
.grade-easy { --grade: #3f9b54 }
.grade-moderate { --grade: #3b7fd0 }
.grade-hard { --grade: #d2452f }
.grade-severe { --grade: var(--foreground) }

.sign-in { width: 100%; max-width: 24rem; margin-inline: auto }
.signed-out { visibility: hidden }
.sign-in-again { width: 26rem; border: 0; background: none; box-shadow: none }
.sign-in-again[open] { display: grid; gap: 1rem }
.sign-in-again > .row { order: -1 }
.sign-in-again::backdrop { background: var(--background) }
fieldset[name=code] { display: contents }

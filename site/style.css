@import "stet/look";

@palette { color: #2f6b3f; gray: warm }

:root { --font-heading: "Iowan Old Style", Charter, Georgia, serif }

.brand { font-family: var(--font-heading); font-size: 1.15rem }
.account { display: flex; align-items: center; gap: .5rem; color: inherit; text-decoration: none }

/* Fields side by side, for as long as they fit. */
.fields { display: grid; grid-template-columns: repeat(auto-fit, minmax(8.5rem, 1fr)); gap: 1rem; align-items: start }
.row-buttons { display: inline-flex; gap: .25rem }

/* The grades have the colors of ski runs, which most walkers know. */
.grade::before { content: ""; width: .55em; height: .55em; border-radius: 50%; background: var(--grade) }
.grade-easy { --grade: #3f9b54 }
.grade-moderate { --grade: #3b7fd0 }
.grade-hard { --grade: #d2452f }
.grade-severe { --grade: var(--foreground) }

.sign-in { width: 100%; max-width: 24rem; margin-inline: auto }
.signed-out { visibility: hidden }
.sign-in-again { width: 26rem; border: 0; background: none; box-shadow: none }
.sign-in-again[open] { display: grid; gap: 1rem }
.sign-in-again > .row { order: -1 }
.sign-in-again::backdrop { background: var(--background) }
fieldset[name=code] { display: contents }

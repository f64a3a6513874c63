ul { margin: 0; padding: 0; list-style: none }
li { margin: 0 }
h4 { margin: .5rem 0 .25rem; overflow-wrap: anywhere }

/* On a phone, the distance and the label go under the days if they don't fit beside them. */
.span { display: flex; flex-wrap: wrap; align-items: center; justify-content: space-between; gap: .1rem .75rem; padding: .3rem .5rem; border-top: 1px solid var(--border) }
.outcome { display: flex; align-items: center; gap: .5rem; margin-inline-start: auto }
.closed { background: color-mix(in oklab, var(--closed) 12%, transparent); box-shadow: inset 3px 0 var(--closed); font-weight: 600 }
.missed-sights { flex-basis: 100%; font-size: .875rem }

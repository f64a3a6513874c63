.trail-map { overflow: hidden; border: 1px solid var(--border); border-radius: calc(var(--radius) * 1.5) }
.sheet { --paper: light-dark(#eef2e2, #1c241c); display: block; width: 100%; background: var(--paper); user-select: none; print-color-adjust: exact }
.hill { stop-color: light-dark(#c9a56a, #6b5630) }

.trail path { fill: none; stroke-linecap: round }
.halo { stroke: transparent; stroke-width: 1.3em }
.line { stroke: var(--grade); stroke-width: .17em }
.has-route .line { stroke: var(--muted-foreground); stroke-width: .1em; opacity: .55 }
.trail.skipped .line { stroke: var(--route); stroke-width: .2em; stroke-dasharray: .01em .45em; opacity: 1 }
.trail.walked .line { stroke: var(--route); stroke-width: .34em; opacity: 1 }
.trail.detour .line { stroke: var(--detour); stroke-dasharray: .6em .55em }

.choice { cursor: pointer }
.has-route .choice .halo { stroke: color-mix(in oklab, var(--detour) 25%, transparent) }
.trail.choice:hover .halo, .trail.chosen .halo { stroke: color-mix(in oklab, var(--detour) 55%, transparent) }

.closed-mark, .place { pointer-events: none }
.closed-mark circle { fill: var(--closed); stroke: var(--paper); stroke-width: 1.5 }
.closed-mark path { stroke: var(--paper); stroke-width: 2.4 }

.place circle { fill: var(--paper); stroke: var(--foreground); stroke-width: .1em }
.place.passed circle { fill: var(--foreground); stroke: var(--paper) }
text { text-anchor: middle }
.count { fill: var(--background); font-size: .85em; font-weight: 600 }
.name { fill: var(--foreground); stroke: var(--paper); stroke-width: .25em; stroke-linejoin: round; paint-order: stroke; font-size: .95em }
.has-route .place:not(.passed) .name { fill: var(--muted-foreground) }
.passed .name { font-weight: 600 }

/* A sight that the walk misses is hollow. */
.sight rect { fill: var(--paper); stroke: var(--sight); stroke-width: .16em }
.sight.passed rect { fill: var(--sight); stroke: var(--paper); stroke-width: .1em }
.has-route .place.sight .name { fill: var(--sight) }

figure { display: grid; gap: .4rem; margin: 0; break-inside: avoid }
figcaption { display: flex; flex-wrap: wrap; gap: .2rem .9rem; font-size: .8rem; color: var(--muted-foreground) }
.key { display: inline-flex; align-items: center; gap: .35rem }
.key::before { content: ""; width: 1.1rem; border-top: 3px solid var(--grade, var(--route)) }
.key-detour::before { border-top: 3px dashed var(--detour) }
.key-skipped::before { border-top-style: dotted }
.key-closed::before { width: 0; border: .35rem solid var(--closed); border-radius: 50% }
.key-sight::before { width: 0; border: .35rem solid var(--sight); border-radius: 18% }
.scale-note { margin-inline-start: auto }

/* The zoom buttons have a strip of their own, since a stop may be in any corner. */
.trail-map .sheet { padding-bottom: 2.75rem }

/* On a phone, names need to be larger. */
@media (max-width: 40rem) { .place { font-size: 1.3em } }

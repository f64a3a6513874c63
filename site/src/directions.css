.directions { margin: 0; padding: 0; list-style: none }
li { margin: 0; break-inside: avoid }

.junction { display: flex; flex-wrap: wrap; align-items: center; gap: 0 .75rem }
.junction h3 { margin: 0; font-size: 1.1rem }

/* Its left edge is the line that joins one junction's number to the next. */
.stretch { display: grid; gap: .25rem; margin-inline-start: calc(.8rem - 1.5px); padding: .7rem 0 .9rem 1.45rem; border-inline-start: 3px solid var(--route) }
.stretch.detour { border-inline-start: 3px dashed var(--detour) }
.stretch .row { gap: .4rem }
.stretch p { white-space: pre-line; overflow-wrap: anywhere }

.sight-badge { background: color-mix(in oklab, var(--sight) 14%, transparent); color: var(--sight) }
.sight-badge :global(svg) { fill: currentColor }
.turn-back { display: flex; align-items: center; gap: .4rem; margin-inline-start: calc(.8rem - 1.5px); padding: .4rem 0 0 1.45rem; border-inline-start: 3px solid var(--sight); color: var(--sight); font-weight: 600 }
.turn-back :global(svg) { flex: none }

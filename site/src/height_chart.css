.height-chart { position: relative; height: 11rem; margin: .75rem .75rem 1.9rem 3.4rem; font-size: .75rem; color: var(--muted-foreground) }
.skyline { position: relative; height: 4.5rem }
svg { position: absolute; inset: 0; width: 100%; height: 100%; overflow: visible }

g { color: var(--route) }
g.detour { color: var(--detour) }
polygon { fill: currentColor; opacity: .17 }
polyline { fill: none; stroke: currentColor; stroke-width: 2.5; stroke-linejoin: round; vector-effect: non-scaling-stroke }
.detour polyline { stroke-dasharray: 6 4 }

.level { position: absolute; inset-inline: 0; border-top: 1px solid var(--border) }
.level span { position: absolute; right: calc(100% + .85rem); translate: 0 -50%; white-space: nowrap }
.milestone { position: absolute; top: calc(100% + .6rem); translate: -50%; white-space: nowrap }
.stop { position: absolute; translate: -50% -50%; --size: 1.2rem }
.stop.sight { z-index: 1 }
.stop.sight::before { content: "★"; position: absolute; bottom: 100%; color: var(--sight); font-size: .95rem }

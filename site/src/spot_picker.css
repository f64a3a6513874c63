.spot-picker { overflow: hidden; border-radius: var(--radius); cursor: crosshair }
.pin { fill: var(--detour); stroke: var(--background); stroke-width: .2em }

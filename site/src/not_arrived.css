.not-arrived { border: 2px solid var(--detour); overflow-wrap: anywhere }
.not-arrived p { max-width: none; color: var(--foreground) }

/* On a phone, the button for the shorter way may be a screen further down. On a wide screen this
   would cover the map, and on a low one most of the walk. */
@media screen and (width < 60rem) and (min-height: 32rem) {
  .not-arrived { position: sticky; top: 3.5rem; z-index: 2 }
}

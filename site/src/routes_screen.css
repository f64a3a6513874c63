.route-cards { display: grid; grid-template-columns: repeat(auto-fill, minmax(min(19rem, 100%), 1fr)); gap: 1.25rem; padding: 0; list-style: none }

.route-card { position: relative; display: flex; flex-direction: column; gap: .75rem; margin: 0; padding: 0; overflow: hidden }
.route-card:hover, .route-card:focus-within { border-color: var(--primary) }
.words { display: grid; gap: .2rem; padding: 1.1rem 1.25rem 0; margin-bottom: auto }
.words .row { margin-top: .45rem; gap: .4rem }
h2 { margin: 0 }
h2 a { color: inherit; text-decoration: none }
h2 a::after { content: ""; position: absolute; inset: 0; z-index: 1 }

.figures { display: flex; flex-wrap: wrap; gap: .25rem 1.1rem; padding-inline: 1.25rem; font-weight: 500 }
.figures span { display: inline-flex; align-items: center; gap: .35rem }
.figures :global(svg) { color: var(--muted-foreground) }
.no-way { display: grid; place-items: center; min-height: 6rem; padding: 1rem 1.25rem; text-align: center; color: var(--muted-foreground); background: var(--muted) }
.missed { margin-top: .25rem; color: var(--muted-foreground) }
.sights { display: flex; align-items: baseline; gap: .35rem }
.sights :global(svg) { flex: none; translate: 0 .15em; color: var(--sight); fill: currentColor }
.words .missed-sights { margin-top: .25rem }

.sights-field { display: flex; flex-flow: row wrap; gap: .4rem 1.25rem; min-width: 0 }
.sights-field small { flex-basis: 100% }

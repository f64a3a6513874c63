.chosen-legs:empty { display: none }
.chosen-legs li { flex-wrap: nowrap }

.ways-on { display: grid; gap: .4rem }
.ways-on button { display: flex; align-items: center; gap: .7rem; padding: .5rem .75rem; border: 1px dashed var(--input); border-radius: var(--radius); text-align: start }
.ways-on button:hover { border-color: var(--primary); background: var(--muted) }
.ways-on button > span { flex: 1 }
.ways-on small { display: block }

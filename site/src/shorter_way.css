.shorter-way p { flex: 1 1 18rem; max-width: none }
@media screen { .shorter-way { display: flex; flex-wrap: wrap; align-items: center; gap: .5rem 1rem; padding: .75rem 1rem } }

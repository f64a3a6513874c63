.outlook { display: grid; grid-template-columns: repeat(14, 1fr); gap: .3rem }

button {
  --tone: var(--route);
  display: grid; justify-items: center; gap: .1rem; min-width: 0; padding: .35rem 0 .45rem;
  border-radius: var(--radius); background: color-mix(in oklab, var(--tone) 10%, transparent);
}
button:hover { background: color-mix(in oklab, var(--tone) 20%, transparent) }
button[aria-pressed=true] { box-shadow: inset 0 0 0 2px var(--foreground) }
button :global(svg) { color: var(--tone) }
.is-detoured, .is-cut_short { --tone: var(--detour) }
.is-closed { --tone: var(--closed) }

@media (max-width: 44rem) { .outlook { grid-template-columns: repeat(7, 1fr) } }
@media print { .outlook { display: none } }

.trouble {
  display: grid; grid-template-columns: auto minmax(0, 1fr); gap: .65rem; padding: .75rem .9rem;
  border-radius: var(--radius); background: color-mix(in oklab, var(--troubled-faint) 45%, var(--card));
}
.trouble > :global(svg) { width: 1.25rem; height: 1.25rem; color: var(--troubled) }
.trouble .stack { --gap: .3rem }
.gauge { display: flex; width: 3.5rem; height: 6px; overflow: hidden; border-radius: 3px; background: color-mix(in oklab, var(--troubled) 22%, transparent) }
.gauge span { background: var(--troubled) }
q { display: block }
.blocks { font-weight: 600 }
.blocks :global(svg) { flex: none }

.entry { --gap: .5rem; padding: .9rem 1rem }
p { margin: 0 }
ul { display: grid; gap: .3rem; margin: 0; padding: 0; list-style: none }
li { display: flex; gap: .5rem; margin: 0 }
li > :global(svg) { flex: none; margin-top: .2rem }
li q { display: block }
.met > :global(svg) { color: var(--troubled) }
.gone > :global(svg) { color: var(--clear) }
q { white-space: pre-line }
button { color: var(--muted-foreground); font-size: .85rem }
.withdrawn { border-style: dashed; background: none }
.withdrawn li span { text-decoration: line-through }

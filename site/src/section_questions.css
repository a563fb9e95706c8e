li.card { --gap: .6rem; margin: 0; padding: .5rem 1rem }
li.walked { padding-bottom: 1rem; border-color: var(--primary) }
label { flex: 1 1 9rem; padding-block: .5rem; font-size: 1.05rem; font-weight: 600; cursor: pointer }
.segmented { align-self: start; justify-self: start; margin-top: .35rem }
.getting-past { --gap: .35rem .75rem; margin-top: .35rem }
.getting-past .segmented { margin: 0 }
.kinds { --gap: .4rem }
.kinds button { border-radius: 2rem }
.kinds button[aria-pressed=true] { border-color: var(--troubled); background: var(--troubled-faint); box-shadow: 0 0 0 1px var(--troubled); color: var(--foreground) }

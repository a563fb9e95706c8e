.about { max-width: 46rem; white-space: pre-line }
.columns { --column-width: 22rem }
.totals { --gap: .25rem 1.5rem; justify-content: center; max-width: none; padding-top: .75rem; border-top: 1px solid var(--border) }

/* The sections hang off a line, like the stops on a timetable. */
.route { margin-block: 1rem 0; padding: 0; list-style: none }
.route li { position: relative; display: grid; gap: .4rem; margin: 0; padding: 0 0 1.5rem 2.75rem; scroll-margin-top: 5rem }
.route li.clear { --line: var(--clear) }
.route li.troubled { --line: var(--troubled) }
.route li.blocked { --line: var(--blocked); --stroke: double }
.route li.closed { --line: var(--closed); --stroke: dashed }
.route li.unknown { --line: var(--unknown); --stroke: dotted }
.route li::before { content: ""; position: absolute; inset: 2rem auto .25rem calc(.875rem - 2px); border-left: 4px var(--stroke, solid) var(--line) }
.route li > .row { flex-wrap: nowrap; min-height: 1.75rem }
.route li > .row span { flex: none }
.route p { color: var(--muted-foreground) }
.marker {
  position: absolute; left: 0; display: grid; place-items: center; width: 1.75rem; height: 1.75rem;
  border: 3px solid var(--line); border-radius: 50%; font-size: .8rem; font-weight: 600;
}

.strip { display: flex; gap: 4px; margin: 0; padding: 0; list-style: none; overflow-x: auto }
.strip li { flex-basis: 0; min-width: clamp(4.5rem, 75% / var(--count), 8rem); margin: 0 }
.strip a { display: grid; gap: 1px; color: inherit; text-decoration: none; text-align: center; outline-offset: -2px }
.strip a:hover .bar { filter: brightness(1.08) }

.place { overflow: hidden; padding-inline: .25rem; font-size: .82rem; white-space: nowrap; text-overflow: ellipsis }
.place b { color: var(--muted-foreground); font-weight: 500 }
.finding { font-size: .85rem; font-weight: 600; line-height: 1.25 }
.age { color: var(--muted-foreground); font-size: .8rem; line-height: 1.25 }

/* Each state has its own pattern and picture, so none of them is told by color alone. */
.bar {
  display: flex; align-items: center; justify-content: center; gap: .25rem;
  height: 2.5rem; margin-block: .25rem; overflow: hidden; border-radius: 5px;
}
.strip li:first-child .bar { border-start-start-radius: 1.25rem; border-end-start-radius: 1.25rem }
.strip li:last-child .bar { border-start-end-radius: 1.25rem; border-end-end-radius: 1.25rem }
.bar :global(svg) { width: 1.2rem; height: 1.2rem }

.bar.clear { background: var(--clear); color: white }
.bar.unknown { border: 2px dashed var(--unknown); color: var(--muted-foreground) }
.bar.troubled {
  border: 2px solid var(--troubled);
  background:
    repeating-linear-gradient(-45deg, #fff3 0 6px, transparent 6px 14px),
    color-mix(in oklab, var(--troubled) var(--strength), var(--troubled-faint));
}
.bar.troubled :global(svg) {
  flex: 0 1 auto; min-width: 0; box-sizing: content-box; width: 1.1rem; height: 1.1rem; padding: .25rem;
  border-radius: 50%; background: #fffaf3; color: #8a2f0b;
}
.bar.blocked {
  border: 4px double white; outline: 2px solid var(--blocked); outline-offset: -2px;
  background: var(--blocked); color: white;
}
.bar.closed {
  border: 2px solid var(--closed);
  background: repeating-conic-gradient(#26231f 0 25%, #f2c230 0 50%) center / 1.125rem 1.125rem;
}
.bar.closed :global(svg) {
  box-sizing: content-box; width: 1.1rem; height: 1.1rem; padding: .35rem; overflow: visible;
  border-radius: 50%; background: #26231f; color: white;
}

@media (max-width: 40rem) {
  .strip { gap: 3px }
  .strip li { min-width: 3.1rem }
  .strip li.reopened { min-width: 3.7rem }
  .place span, .finding { position: absolute; width: 1px; height: 1px; overflow: hidden; clip-path: inset(50%) }
  .strip a { position: relative }
  .age { font-size: .72rem; overflow-wrap: normal; overflow: hidden; text-overflow: ellipsis }
  .bar { gap: 1px }
  .bar.troubled :global(svg) { width: .9rem; height: .9rem; padding: .18rem }
}

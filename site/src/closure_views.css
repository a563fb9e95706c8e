.closure {
  display: grid; grid-template-columns: auto minmax(0, 1fr) auto; align-items: start; gap: .65rem;
  padding: .75rem .9rem; border: 1px dashed var(--unknown); border-radius: var(--radius);
}
.closure.in-force { border: 2px solid var(--closed) }
.closure > :global(svg) { width: 1.25rem; height: 1.25rem }
.closure .stack { --gap: .3rem }
button.close { justify-self: start; color: var(--muted-foreground); font-size: .85rem; text-align: start; white-space: normal }

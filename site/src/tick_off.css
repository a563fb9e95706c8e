/* On a phone that's held sideways the table scrolls, and this keeps its buttons in view. */
:global(td):has(> .tick-off) {
  position: sticky;
  right: 0;
  background: var(--background);
  box-shadow: .75rem 0 var(--background);  /* Covers what scrolls through the table's padding. */
}

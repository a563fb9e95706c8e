.about { display: grid; flex: 1; min-width: 0 }

/* A button lines up with the fields, and not with their labels or a message under them. */
form.row > button { margin-top: calc(1lh + .4rem) }
form.row :global(label > *) { width: 100% }
form.row :global(input) { width: 100% }

@media (max-width: 40rem) {
  form.row > button { width: 100%; margin-top: 0 }
}

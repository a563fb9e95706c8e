.hero {
  align-items: start; padding: 2rem 1.75rem 3.5rem; border-radius: calc(var(--radius) * 1.5);
  background: url(/hills.svg) bottom / 100% 70% no-repeat, light-dark(#edf2e2, #1b2a20);
}
input { flex: 0 1 18rem }
article hgroup { display: flex; flex-flow: row wrap; align-items: baseline; gap: 0 .75rem }
.segmented { flex-wrap: wrap; max-width: 100% }
.segmented button { flex: 1 0 auto }
.badge { max-width: 100%; white-space: normal }
article p { margin: 0 }
h2 { font-size: 1.3rem }
h2 a { color: inherit; text-decoration: none }
h2 a:hover { text-decoration: underline }

@media (max-width: 40rem) {
  .hero { padding: 1.25rem 1rem 2.5rem; background-size: 100% 35% }
  input { flex-grow: 1 }
  article { --gap: .5rem }
  article hgroup { width: 100% }
  .badge { margin: 0 }
}

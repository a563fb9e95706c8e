.symbols { display: grid; grid-template-columns: repeat(6, 1fr); gap: .4rem }
.symbols label {
  position: relative; display: flex; justify-content: center; padding: .7rem 0;
  border: 1px solid var(--border); border-radius: var(--radius);
}
.symbols input { position: absolute; inset: 0; width: 100%; height: 100%; margin: 0; opacity: 0 }
.symbols label:has(:checked) { background: var(--primary); color: var(--primary-foreground) }
.symbols label:has(:focus-visible) { outline: 2px solid var(--ring); outline-offset: 2px }

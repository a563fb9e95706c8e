@import "stet/look";

@palette { color: #2f6b45; gray: warm }

:root {
  --font-heading: "Iowan Old Style", "Palatino Linotype", Palatino, Charter, Georgia, serif;
  --font-size: 15px;
  --radius: 10px;
  --clear: #3a8556;
  --troubled: light-dark(#c4501b, #d9662f);
  --troubled-faint: light-dark(#fbe3cf, #4a2a1a);
  --blocked: light-dark(#9c1420, #c42836);
  --closed: light-dark(#26231f, #f2c230);
  --unknown: light-dark(#9a958a, #7b776e);
}

main.flow { max-width: 68rem; overflow-wrap: anywhere }
h1 { font-size: 2rem }
.brand { font-family: var(--font-heading); font-size: 1.15rem }
.form-column { --gap: 1.5rem; width: 100%; max-width: 46rem; margin-inline: auto }
.form-column form { max-width: none }
.with-icon { display: inline-flex; align-items: center; gap: .5rem }

/* Signing in */
.sign-in { width: 100%; max-width: 24rem; margin-inline: auto }
.signed-out { visibility: hidden }
.sign-in-again { width: 26rem; border: 0; background: none; box-shadow: none }
.sign-in-again[open] { display: grid; gap: 1rem }
.sign-in-again > .row { order: -1 }
.sign-in-again::backdrop { background: var(--background) }
fieldset[name=code] { display: contents }

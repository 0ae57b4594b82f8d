@import "stet/look";

@palette { color: #27406b; gray: warm }

/* Color says whom a ruling favors, and red is kept for what has fallen. */
:root {
  --radius: 6px;
  --font-size: 15px;
  --font-heading: "Iowan Old Style", "Palatino Linotype", Palatino, Charter, Georgia, "Liberation Serif", serif;
  --paper: light-dark(#f6f2e9, #171614);
  --sheet: light-dark(#fffdf8, #211f1c);
  --rule: light-dark(#ddd5c4, #3b3832);
  --ink: light-dark(#1f2a3d, #ece7dc);
  --faint: light-dark(#655f54, #aaa395);
  --tenant: light-dark(#0b6e63, #5cc7b8);
  --landlord: light-dark(#985700, #e8ad55);
  --fallen: light-dark(#b3202e, #ff8a8f);
  --wash: light-dark(#3f72c41c, #9db8ea1c);
}

body { background: var(--paper); color: var(--ink) }
h1, h2, h3, p, ul, ol { margin: 0 }
h2, h3 { font-family: var(--font-heading); font-weight: 700 }
small { color: var(--faint) }

.panel { background: var(--sheet); border: 1px solid var(--rule); border-radius: 10px }
.bare { list-style: none; padding: 0 }

.eyebrow {
  color: var(--faint);
  font: 600 0.72rem/1.3 var(--font-sans);
  letter-spacing: 0.07em;
  text-transform: uppercase;
}

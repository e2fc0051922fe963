@import "stet/look";

@palette { color: #d42a1e; gray: warm; buttons: ink }

/* The page is a music paper: black ink on newsprint, marked up with a red pen. */
:root {
  --paper: #f6efdf;
  --sheet: #fffbf1;
  --ink: #1d1a17;
  --faint-ink: #6b6257;
  --rule: #ddd2bb;
  --pen: #d42a1e;
  --gold: #ffcf3f;
  --radius: 4px;
  --font-size: 14px;
  --font-heading: "Avenir Next Condensed", "Arial Narrow", "Liberation Sans Narrow", "Roboto Condensed", sans-serif-condensed, sans-serif;

  /* The chart and the lanes share a left margin, so that their weeks line up. */
  --gutter: 196px;
}

html, body { background: var(--paper); color: var(--ink); }

h1, h2, h3, p { margin: 0; }

h1, h2, h3 { font-family: var(--font-heading); font-weight: 800; text-transform: uppercase; }

.role-drums { --tint: #f0a93b; }
.role-bass { --tint: #6f9fe0; }
.role-chords { --tint: #5fbfa0; }
.role-hook { --tint: #d99ae0; }
.is-crowned { --tint: #ff7fa6; }

.caption {
  color: var(--faint-ink);
  font-size: 11px;
  font-weight: 700;
  letter-spacing: 0.07em;
  text-transform: uppercase;
}

.fields { display: flex; flex-wrap: wrap; align-items: end; gap: 8px; }
.fields label { gap: 2px; }
.fields :is(input, select) { width: 100%; min-width: 0; background-color: var(--sheet); }

.sheet-of-paper {
  background: var(--sheet);
  border: 2px solid var(--ink);
  border-radius: 6px;
  box-shadow: 4px 4px 0 var(--ink);
}

@media (max-width: 760px) {
  :root { --gutter: 0px; }
}

.ruler { display: flex; border-top: 2px solid var(--ink); }

button {
  flex-basis: 0;
  container-type: inline-size;
  justify-content: center;
  min-width: 0;
  height: 24px;
  min-height: 0;
  padding: 0;
  border: 0;
  border-radius: 0 0 3px 3px;
  color: var(--faint-ink);
  font: 700 13px var(--font-heading);
  text-align: center;
}

button:hover { background: var(--rule); }
button[aria-current="true"] { background: var(--ink); color: var(--sheet); }

@container (width < 15px) {
  span { display: none; }
}

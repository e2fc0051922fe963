/* A finger marks along a lane, and still scrolls across it. */
.strip { position: absolute; inset: 0; display: flex; cursor: pointer; touch-action: pan-y pinch-zoom; user-select: none; }

.mark-cell {
  position: relative;
  display: flex;
  flex-basis: 0;
  align-items: center;
  justify-content: center;
  min-width: 0;
  container-type: inline-size;
}

.mark-cell:focus-visible { z-index: 1; outline: 3px solid var(--pen); outline-offset: 0; }

/* Each kind has a pattern as well as an icon, for weeks that are too narrow to hold one. */
.mark-cell::before { content: ""; position: absolute; inset: 0 1px; border-radius: 3px; }
.pinned::before { border: 2px solid var(--ink); }
.kept-out::before { background: repeating-linear-gradient(135deg, #1d1a1770 0 1px, transparent 1px 5px); }

.mark-cell .kind { position: relative; width: 17px; height: 17px; padding: 2px; border-radius: 50%; background: var(--sheet); }
.pinned .kind { background: var(--ink); color: var(--sheet); }

.set-aside::before { border: 2px dotted var(--pen); background: none; }
.set-aside .kind { background: var(--sheet); color: var(--faint-ink); }
.mark-cell .warns { position: relative; width: 15px; height: 15px; color: var(--pen); fill: var(--sheet); }

@container (width < 38px) {
  .set-aside .kind { display: none; }
}

@container (width < 18px) {
  .mark-cell :is(.kind, .warns) { display: none; }
}

@media (hover: hover) {
  .mark-cell:hover::before { background-color: #1d1a171f; }
}

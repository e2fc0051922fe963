.grid { position: relative; display: flex; overflow-x: auto; padding: 2px 2px 2px 0; user-select: none; --height: 300px; }

/* The cursor is scrolled clear of the rows' names, which stay put. */
.grid { scroll-padding-left: 58px; }

.roomy { --height: 230px; }

ol {
  position: sticky;
  left: 0;
  display: grid;
  flex: 0 0 58px;
  grid-auto-rows: 1fr;
  align-items: center;
  height: var(--height);
  margin: 0;
  padding: 0 6px 0 0;
  background: var(--sheet);
  color: var(--faint-ink);
  font: 700 13px/1 var(--font-heading);
  list-style: none;
  text-align: right;
  white-space: nowrap;
}

li { margin: 0; }

/* A step is at least 1em wide. */
svg { flex: 1; width: 0; max-width: none; height: var(--height); font-size: 11px; cursor: pointer; }
svg:focus-visible { outline-offset: 0; }

rect, line { vector-effect: non-scaling-stroke; }
line { stroke: var(--rule); }
.barline { stroke: var(--faint-ink); stroke-width: 1.5px; }
#needle { stroke: var(--pen); stroke-width: 2px; }
.beat { fill: var(--paper); }
.guide { fill: #5fbfa02e; }
.note { fill: var(--tint); stroke: var(--ink); stroke-width: 1.5px; }

.cursor { fill: none; }
svg:focus-visible .cursor { stroke: var(--pen); stroke-width: 3px; }

@media (pointer: coarse) {
  svg { font-size: 17px; }
}

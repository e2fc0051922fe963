.grid { position: relative; display: flex; overflow-x: auto; padding: 2px 2px 2px 0; user-select: none; --height: 300px; }

/* The cursor is scrolled clear of the rows' names, which stay put. */
.grid { scroll-padding-left: 58px; }

/* A finger writes along a row, and still scrolls across it. */
.grid { touch-action: pan-y pinch-zoom; }

.roomy { --height: 230px; }

ol {
  position: sticky;
  left: 0;
  display: grid;
  flex: 0 0 58px;
  grid-auto-rows: 1fr;
  align-items: center;
  height: var(--height);
  margin: 0;
  padding: 0 6px 0 0;
  background: var(--sheet);
  color: var(--faint-ink);
  font: 700 13px/1 var(--font-heading);
  list-style: none;
  text-align: right;
  white-space: nowrap;
}

li { margin: 0; }

/* A step is at least 1em wide. */
.grid { font-size: 11px; container-type: inline-size; }
.bars { flex: 1; }

#grid { display: block; width: 100%; height: var(--height); cursor: pointer; }
#grid:focus-visible { outline-offset: 0; }

.scroll-strip { display: none; gap: 2px; margin-top: 6px; font: 700 13px/1 var(--font-heading); cursor: grab; }
.scroll-strip span { display: flex; flex: 1; align-items: center; justify-content: center; gap: 6px; height: 40px; border-radius: 3px; background: var(--rule); }

/* The strip shows only if the rows' names and the steps don't fit. These widths are 58px and 1em a
   step, worked out here because a page test can't read calc in a query. */
@container (width < 234px) { .of-1 .scroll-strip { display: flex; } }
@container (width < 410px) { .of-2 .scroll-strip { display: flex; } }
@container (width < 762px) { .of-4 .scroll-strip { display: flex; } }

rect, line { vector-effect: non-scaling-stroke; }
line { stroke: var(--rule); }
.barline { stroke: var(--faint-ink); stroke-width: 1.5px; }
#needle { stroke: var(--pen); stroke-width: 2px; }
.beat { fill: var(--paper); }
.guide { fill: #5fbfa02e; }
.note { fill: var(--tint); stroke: var(--ink); stroke-width: 1.5px; }

.cursor { fill: none; }
#grid:focus-visible .cursor { stroke: var(--pen); stroke-width: 3px; }

@media (pointer: coarse) {
  .grid { font-size: 17px; }

  @container (width < 330px) { .of-1 .scroll-strip { display: flex; } }
  @container (width < 602px) { .of-2 .scroll-strip { display: flex; } }
  @container (width < 1146px) { .of-4 .scroll-strip { display: flex; } }
}

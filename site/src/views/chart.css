.chart { position: relative; height: clamp(220px, 31vh, 400px); user-select: none; }

.gridline { position: absolute; inset-inline: 0; border-top: 1px dashed var(--rule); }

.gridline span {
  position: absolute;
  right: calc(100% + 6px);
  translate: 0 -50%;
  color: var(--faint-ink);
  font: 700 12px var(--font-heading);
  white-space: nowrap;
}

.weeks, svg { position: absolute; inset: 0; width: 100%; height: 100%; }
.weeks { display: flex; }

.week { display: flex; flex-basis: 0; align-items: end; min-width: 0; container-type: inline-size; }
.week.peak { background: linear-gradient(#ffcf3f55, #ffcf3f11); }

.energy {
  position: relative;
  display: flex;
  flex: 1;
  flex-direction: column-reverse;
  gap: 1px;
  margin-inline: 1px;
}

.energy i { flex-basis: 0; background: color-mix(in srgb, var(--tint) 72%, var(--sheet)); }
.energy i:last-child { border-radius: 3px 3px 0 0; }

.position {
  position: absolute;
  z-index: 1;
  bottom: calc(100% + 3px);
  left: 50%;
  padding: 0 3px;
  border-radius: 4px;
  translate: -50%;
  background: #fffbf1d9;
  font: 800 14px/1.15 var(--font-heading);
  pointer-events: none;
}

.peak .position {
  width: 26px;
  padding: 0;
  border: 2px solid var(--ink);
  border-radius: 50%;
  background: var(--gold);
  line-height: 22px;
  text-align: center;
}

svg { overflow: visible; cursor: crosshair; touch-action: none; }

polyline { fill: none; stroke-linecap: round; stroke-linejoin: round; vector-effect: non-scaling-stroke; }
.halo { stroke: var(--sheet); stroke-width: 7px; opacity: 0.8; }
.wish { stroke: var(--pen); stroke-width: 3.5px; }

@container (width < 15px) {
  .week:not(.peak) .position { display: none; }
}

@media (prefers-reduced-motion: no-preference) {
  .energy { transition: height 160ms ease-out; }
}

@media (max-width: 760px) {
  .gridline span { right: auto; left: 0; translate: 0 -100%; }
  .gridline:not(:first-child) span { display: none; }
  .position { padding: 0; font-size: 11px; }
}

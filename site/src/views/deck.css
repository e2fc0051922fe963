.deck { display: flex; flex: 1 1 420px; align-items: center; gap: 14px; min-width: 0; }

.record { position: relative; display: grid; flex: none; place-items: center; width: 84px; height: 84px; padding: 0; border-radius: 50%; }

.record::before {
  content: "";
  position: absolute;
  inset: 0;
  border-radius: 50%;
  background:
    conic-gradient(#fff0 8%, #fff4 13%, #fff0 18% 58%, #fff4 63%, #fff0 68%),
    repeating-radial-gradient(var(--ink) 0 2px, #3a342e 3px);
}

.record span {
  position: absolute;
  inset: 21px;
  display: grid;
  place-items: center;
  border-radius: 50%;
  background: var(--pen);
  color: white;
  font-size: 18px;
  transition: scale 120ms;
}

.record:hover span { scale: 1.12; }
.record :global(svg) { fill: currentColor; }

.now { flex: 1; min-width: 0; }
#clock { font-variant-numeric: tabular-nums; }
#headline { font: 800 24px/1.15 var(--font-heading); white-space: nowrap; }

/* Its height is fixed, so that a longer sentence can't move the chart from under the pen. */
#news { height: 2.6em; overflow-y: auto; line-height: 1.3; }

@media (prefers-reduced-motion: no-preference) {
  .record::before { animation: spin 1.33s linear infinite paused; }
  .spinning::before { animation-play-state: running; }
}

@keyframes spin { to { rotate: 1turn; } }

@media (max-width: 760px) {
  #headline { font-size: 17px; }
  #news { height: 3.9em; }
}

.board { display: grid; grid-template-columns: minmax(0, 1fr); gap: 4px; padding: 10px 14px 12px; }

header { display: flex; flex-wrap: wrap; align-items: baseline; row-gap: 2px; }
h2 { min-width: var(--gutter); font-size: 20px; }
#career { flex: 1 1 320px; }

.legend { display: flex; gap: 14px; color: var(--faint-ink); font-size: 12px; }
.legend span::before { content: ""; display: inline-block; width: 16px; margin-right: 5px; vertical-align: middle; }
.wished::before { height: 3px; background: var(--pen); }
.measured::before { height: 12px; background: linear-gradient(#5fbfa0 33%, #6f9fe0 0 66%, #f0a93b 0); }

.beside { display: grid; grid-template-columns: var(--gutter) minmax(0, 1fr); }
.unit { padding: 6px 6px 0; }

.timeline { position: relative; display: grid; grid-template-columns: minmax(0, 1fr); gap: 2px; }
.runway { position: absolute; inset: 0 0 0 var(--gutter); pointer-events: none; }
#playhead { position: absolute; inset-block: 0; width: 2px; margin-left: -1px; background: var(--ink); }

.margin { display: grid; grid-template-columns: minmax(0, 1fr); align-content: space-between; }

.invitation {
  display: flex;
  align-items: center;
  gap: 8px;
  margin-right: 46px;
  color: var(--pen);
  font: italic 800 18px/1.1 var(--font-heading);
}

footer { display: flex; flex-wrap: wrap; align-items: center; gap: 6px; margin-top: 4px; }
footer .caption { min-width: calc(var(--gutter) - 6px); padding-left: 6px; }
footer button { background: color-mix(in srgb, var(--tint) 30%, var(--sheet)); }
footer button:enabled:hover { background: var(--tint); }
.hint { margin-left: auto; }

/* Room is kept for the sentence to wrap, so that it can't move the chart from under the pen. */
@media (max-width: 1200px) {
  #career { min-height: 2lh; }
}

@media (max-width: 420px) {
  #career { min-height: 3lh; }
}

@media (max-width: 760px) {
  .unit { display: none; }
  footer .caption { width: 100%; }
  .board { padding-inline: 8px; }
  .beside { grid-template-columns: minmax(0, 1fr); }
}

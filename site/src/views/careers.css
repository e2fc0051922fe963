.careers { display: flex; flex-direction: column; justify-content: end; gap: 3px; margin-right: 46px; }

button {
  display: flex;
  align-items: center;
  justify-content: start;
  gap: 6px;
  padding: 5px 6px;
  border: 1px solid var(--rule);
  border-radius: 4px;
  font-size: 12px;
  font-weight: 600;
  white-space: nowrap;
}

button:hover { border-color: var(--ink); }
button[aria-pressed="true"] { border-color: var(--ink); background: var(--paper); }

svg { flex: none; width: 30px; overflow: visible; }
polyline { fill: none; stroke: var(--pen); stroke-linejoin: round; stroke-width: 12; }

@media (max-width: 760px) {
  .careers { flex-flow: row wrap; align-items: center; justify-content: start; margin: 4px 0; }
  .caption { display: none; }
  button { flex: 1 0 auto; }
}

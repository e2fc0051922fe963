.lanes { display: grid; gap: 2px; margin: 0; padding: 0; list-style: none; }

.lane { display: grid; grid-template-columns: var(--gutter) minmax(0, 1fr); align-items: center; margin: 0; }

.name {
  display: flex;
  align-items: center;
  gap: 6px;
  height: 25px;
  min-height: 0;
  margin-right: 8px;
  padding: 0 6px;
  border-radius: 3px;
  font-size: 13px;
  font-weight: 600;
  text-align: start;
}

.name:hover { background: var(--rule); }
.name[aria-pressed="true"] { background: var(--ink); color: var(--sheet); }
.name::before { content: ""; flex: none; width: 11px; height: 11px; border-radius: 50%; background: var(--tint); }
.name span { flex: 1; overflow: hidden; text-overflow: ellipsis; white-space: nowrap; }

.run { position: relative; }
.clips { position: relative; display: flex; height: 25px; }
.clips small { position: absolute; left: 8px; color: var(--faint-ink); line-height: 25px; }

.cell { position: relative; flex-basis: 0; min-width: 0; }
.cell::before { content: ""; position: absolute; inset: 0 1px; border-radius: 3px; background: #1d1a170a; }

.clip { position: absolute; left: 1px; width: calc(100% - 2px); height: 100%; border-radius: 3px; background: var(--tint); }
.clip path { stroke: #1d1a17b8; stroke-width: 2px; vector-effect: non-scaling-stroke; }

.fills .caption { padding-left: 6px; }
.fills .clips { height: 18px; }
.fill { height: 100%; margin-left: auto; background: var(--ink); clip-path: polygon(0 100%, 100% 0, 100% 100%); }

@media (max-width: 760px) {
  .lane { grid-template-columns: minmax(0, 1fr); }
  .name { margin: 0; }
}

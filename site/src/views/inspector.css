.inspector { display: flex; flex: 1 1 320px; flex-direction: column; gap: 14px; min-width: 0; padding: 12px 14px; }

.fields { display: grid; grid-template-columns: minmax(0, 1fr) 104px; }

fieldset, .waiting { display: flex; flex-flow: row wrap; gap: 5px; min-width: 0; margin: 0; padding: 0; border: 0; }
legend { margin-bottom: 5px; padding: 0; }

.chip {
  display: flex;
  align-items: center;
  align-self: start;
  gap: 6px;
  height: auto;
  margin: 0;
  padding: 4px 10px 4px 8px;
  border: 1px solid var(--rule);
  border-radius: 99px;
  background: none;
  font-size: 13px;
  cursor: pointer;
  overflow-wrap: anywhere;
}

.chip input { margin: 0; }
.chip:has(:checked) { border-color: var(--ink); background: color-mix(in srgb, var(--tint) 60%, var(--sheet)); }

.actions { margin-top: auto; }

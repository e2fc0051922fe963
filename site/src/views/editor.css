.editor { display: flex; flex-wrap: wrap; }

header {
  display: flex;
  flex-wrap: wrap;
  align-items: center;
  gap: 6px 14px;
  width: 100%;
  padding: 8px 14px;
  border-bottom: 2px solid var(--ink);
  border-radius: 4px 4px 0 0;
  background: color-mix(in srgb, var(--tint) 60%, var(--sheet));
}

h2 { font-size: 24px; overflow-wrap: anywhere; }

header button { min-width: 120px; border: 1px solid var(--ink); background: var(--sheet); }

dl { display: flex; gap: 24px; margin: 0 0 0 auto; }
dl div { display: block; }
dt.caption { color: var(--ink); font-weight: 400; }
dd { margin: 0; font: 800 17px/1.1 var(--font-heading); }

.writing { flex: 1000 1 520px; min-width: 0; padding: 12px 14px 12px 6px; }

footer { display: flex; flex-wrap: wrap; align-items: center; justify-content: space-between; gap: 6px; margin: 8px 0 0 58px; color: var(--faint-ink); }

@media (max-width: 760px) {
  dl { margin: 0; gap: 16px; }
  footer { margin-left: 8px; }
}

main {
  display: grid;
  grid-template-columns: minmax(0, 1fr);
  gap: 14px;
  max-width: 1480px;
  margin-inline: auto;
  padding: 12px 24px 48px;
  background: none;
  color: var(--ink);
}

header {
  display: flex;
  flex-wrap: wrap;
  align-items: center;
  gap: 4px 18px;
  padding-bottom: 8px;
  border-bottom: 5px double var(--ink);
}

h1 { font-size: 36px; line-height: 1; letter-spacing: -0.02em; }
h1 em { color: var(--pen); }
header p { flex: 1 1 260px; color: var(--faint-ink); }

.controls { display: flex; flex-wrap: wrap; align-items: center; gap: 10px 24px; }

@media (max-width: 760px) {
  main { padding-inline: 10px 12px; }
  h1 { font-size: 31px; }
}

footer {
  display: grid;
  grid-template-columns: repeat(auto-fit, minmax(min(340px, 100%), 1fr));
  gap: 14px 28px;
  margin-top: 14px;
  padding-top: 12px;
  border-top: 5px double var(--ink);
  color: var(--faint-ink);
}

h3 { margin-bottom: 4px; color: var(--ink); font-size: 16px; }

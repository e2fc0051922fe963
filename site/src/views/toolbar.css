.toolbar { display: flex; flex-wrap: wrap; gap: 4px; }

@media (max-width: 760px) {
  .toolbar { flex: 1 1 100%; justify-content: space-between; gap: 0; }
  .toolbar > :global(button) { padding-inline: 7px; }
}

.mark-tools { display: flex; flex-wrap: wrap; align-items: center; gap: 6px; margin-top: 4px; }
.caption { min-width: calc(var(--gutter) - 6px); padding-left: 6px; }
.hint { margin-left: auto; }

.segmented button[aria-pressed="true"] { background: var(--ink); color: var(--sheet); }

@media (max-width: 760px) {
  .caption { width: 100%; }
  .hint { margin-left: 6px; }
}

.mark-tools { display: flex; flex-wrap: wrap; align-items: center; gap: 6px; margin-top: 4px; }
.caption { min-width: calc(var(--gutter) - 6px); padding-left: 6px; }
.hint { margin-left: auto; }

.segmented button[aria-pressed="true"] { background: var(--ink); color: var(--sheet); }

.asides { display: grid; grid-template-columns: var(--gutter) minmax(0, 1fr); align-items: start; font-size: 13px; }
#set-aside { display: flex; align-items: center; gap: 6px; padding-left: 6px; color: var(--faint-ink); }
.asides:has(ul) #set-aside { color: var(--pen); font-weight: 700; }
ul { max-height: 6.5lh; margin: 0; padding: 0; overflow-y: auto; overflow-wrap: anywhere; list-style: none; }
li { margin: 0; }

@media (max-width: 760px) {
  .asides { grid-template-columns: minmax(0, 1fr); }
  ul { padding-left: 6px; }
  .caption { width: 100%; }
  .hint { margin-left: 6px; }
}

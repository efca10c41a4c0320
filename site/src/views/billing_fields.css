#parts { display: grid; grid-template-columns: 1fr auto; gap: 0.125rem 0.75rem; font-size: 0.8125rem; }
dt { color: inherit; font-weight: 400; }
dd { margin: 0; text-align: right; }

/* "Their part" goes under "Shared with", since it's that team's. */
:global(label:has(+ #parts)) { grid-column: 2; }

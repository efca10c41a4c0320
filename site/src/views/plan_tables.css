h3 { font-size: 0.9375rem; }
:global(#plan tr:has(.year)) { --row-background: var(--selected); font-weight: 700; }
.adds { color: var(--highlight); }

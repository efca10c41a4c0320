h3 { font-size: 0.9375rem; break-after: avoid; }
.adds { color: var(--highlight); }
.period { white-space: nowrap; }
.team { display: block; max-width: 12rem; white-space: normal; }
:global(#plan tr:has(.year)) { --row-background: var(--selected); font-weight: 700; }

/* Laying out hundreds of teams would slow each edit, so that waits until they're in view. */
@media screen {
  .long { content-visibility: auto; contain-intrinsic-height: auto 100vh; }
}

@media screen and (width > 40rem) {
  :global(#plan :is(th, td)) { padding-inline: 0.5rem; }
  .team { width: max-content; }
}

@media screen and (width <= 40rem) {
  :global(#plan tr) { padding-inline: 0.5rem; }
  :global(#plan td) { white-space: normal; }
  :global(#plan tr:has(.year) td:empty) { display: none; }
}

/* Paper can't scroll, so an amount that's too wide for its column wraps. */
@media print {
  :global(#plan :is(th, td)) { padding-inline: 0.25rem; font-size: 0.6875rem; white-space: normal; }
  .team { max-width: 6.5rem; }
}

.idle { --team: repeating-linear-gradient(135deg, var(--input) 0 1.5px, var(--secondary) 1.5px 4px); }
.adds { color: var(--highlight); }
#typed-figures { margin-block: 0.25rem 0.375rem; color: var(--foreground); font-weight: 500; }
#busy-hours { margin-top: 0.375rem; }

.share { display: grid; grid-template-columns: 3.75rem minmax(4rem, 1fr); align-items: center; gap: 0.625rem; width: 14vw; }
.share > span:first-child { color: var(--muted-foreground); text-align: right; white-space: nowrap; }
.share i { display: block; height: 0.625rem; border-radius: 3px; background: var(--team); }

#bill :global(tr:has(.subtotal)) { --row-background: var(--muted); font-weight: 600; }
#bill :global(tr:has(.grand-total)) { --row-background: var(--selected); font-size: 1rem; font-weight: 700; }

@media (max-width: 40rem) {
  #bill :global(tr) { padding-inline: 0.5rem; }
}

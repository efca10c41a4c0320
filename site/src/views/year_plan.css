.settings { display: flex; flex-wrap: wrap; align-items: center; gap: 0.5rem 1.5rem; }
.settings > :global(label) { display: flex; align-items: center; gap: 0.5rem; margin: 0; }
.settings select { width: auto; }
.link { font: inherit; font-weight: 600; text-align: start; white-space: normal; }

#typed-figures { margin: -0.25rem 0.25rem; color: var(--muted-foreground); font-size: 0.8125rem; }

@media print {
  #typed-figures { margin: 0 0.75rem; }
}

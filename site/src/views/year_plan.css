.settings { display: flex; flex-wrap: wrap; align-items: center; gap: 0.5rem 1.5rem; }
.settings > :global(label) { display: flex; align-items: center; gap: 0.5rem; margin: 0; }
.settings select { width: auto; }
.link { font: inherit; font-weight: 600; text-align: start; white-space: normal; }

#plan-late, #plan-late ul { display: grid; gap: 0.25rem; }
#plan-late ul { margin: 0; padding: 0; list-style: none; }

@media print {
  #plan-late { padding: 0; background: none; font-size: 0.8125rem; }
}

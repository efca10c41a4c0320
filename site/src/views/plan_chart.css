#plan-steps { font-weight: 600; }
#plan-chart { display: grid; grid-template-columns: repeat(12, minmax(0, 1fr)); break-inside: avoid; font-size: 0.75rem; text-align: center; }
#plan-chart small { color: var(--muted-foreground); font-size: inherit; }
.month { white-space: nowrap; }
.top { grid-column: 1 / -1; border-bottom: 1px dashed var(--input); text-align: start; }

.track { display: flex; align-items: end; height: 9rem; padding-inline: 12%; border-bottom: 1px solid var(--input); }
.track:has(b) { padding-top: 1.25rem; }
.bar { position: relative; flex: 1; border-radius: 3px 3px 0 0; background: var(--case); }
.bar.added { background: var(--primary); }
.bar b { position: absolute; bottom: 100%; left: 50%; translate: -50%; }

@media (max-width: 40rem) {
  #plan-chart { font-size: 0.6875rem; }
}

@media print {
  .track { height: 5.5rem; }
}

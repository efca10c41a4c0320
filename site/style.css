@import "stet/look";

@palette { color: #17607a; gray: warm }

:root {
  --radius: 7px;
  --paper: light-dark(#f4f1ea, #131416);
  --case: light-dark(#1f2d38, #46596a);
  --highlight: light-dark(#b03f0b, #ffab70);
  --hatching: repeating-linear-gradient(135deg, var(--border) 0 1.5px, transparent 1.5px 6px);
  --bar-height: 3.5rem;
  font-variant-numeric: tabular-nums;
}

.team-0 { --team: light-dark(#e0a030, #e5ad4a); }
.team-1 { --team: light-dark(#2a7fb8, #4fa3dc); }
.team-2 { --team: light-dark(#d1587a, #e57d9a); }
.team-3 { --team: light-dark(#2f9e83, #46bd9f); }
.team-4 { --team: light-dark(#8063c9, #a189e6); }
.team-5 { --team: light-dark(#86a132, #a3bf4c); }
.team-6 { --team: light-dark(#a3643c, #c98960); }
.team-7 { --team: light-dark(#58697d, #93a5ba); }

body { background: var(--paper); }

.page { display: grid; grid-template-columns: minmax(0, 1fr) auto; align-items: start; }
.page > main { display: grid; grid-template-columns: minmax(0, 1fr); gap: 1rem; width: 100%; max-width: 84rem; margin-inline: auto; padding: 1.25rem; }

.top-bar { grid-column: 1 / -1; position: sticky; top: 0; z-index: 5; display: flex; align-items: center; gap: 0.5rem; height: var(--bar-height); padding-inline: 1.25rem; color: #fff; background: #1f2d38; }

.answers { display: flex; flex-wrap: wrap; gap: 1rem; }
.answers > * { flex: 1 1 18rem; }
.answers > .verdict { flex: 3 1 28rem; }

.panel { --background: var(--card); display: flex; flex-direction: column; gap: 0.875rem; min-width: 0; padding: 1.25rem; border: 1px solid var(--border); border-radius: 12px; background: var(--card); overflow-wrap: anywhere; }
.panel :is(h2, h3, p, dl) { margin: 0; }
.panel > header { display: flex; flex-wrap: wrap; align-items: start; gap: 0.5rem; }
.panel > header hgroup { flex: 1 1 16rem; }
.panel > header h2 { font-size: 1.125rem; }

.legend { display: flex; flex-wrap: wrap; gap: 0.25rem 1rem; font-size: 0.8125rem; color: var(--muted-foreground); }
.team-name::before { content: ""; display: inline-block; width: 0.7em; height: 0.7em; margin-inline-end: 0.45em; border-radius: 3px; background: var(--team); }

.hour-axis { display: grid; grid-template-columns: repeat(8, 1fr); padding-top: 0.125rem; font-size: 0.75rem; color: var(--muted-foreground); }
.hour-axis span { display: flex; justify-content: center; width: calc(100% / 3); white-space: nowrap; }

@media (max-width: 40rem) {
  .page > main { padding: 0.625rem; }
  .panel { padding: 0.875rem; }
  .top-bar { gap: 0.125rem; padding-inline: 0.625rem; }
}

@media print {
  body { background: none; print-color-adjust: exact; }
  .page, .page > main { display: block; padding: 0; }
  .top-bar { position: static; padding: 0; color: inherit; background: none; }
  .panel { padding: 0.75rem 0; border: 0; break-inside: avoid; }
  .page .screen-only { display: none; }
}

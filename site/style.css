@import "stet/look";

@palette { color: #17607a; gray: warm }

:root {
  --radius: 7px;
  --background: var(--card);
  --paper: light-dark(#f4f1ea, #0f0e0c);
  --case: light-dark(#1f2d38, #46596a);
  --highlight: light-dark(#b03f0b, #ffab70);
  --hatching: repeating-linear-gradient(135deg, var(--border) 0 1.5px, transparent 1.5px 6px);
  --bar-height: 3.5rem;
  scroll-padding-top: var(--bar-height);
  font-variant-numeric: tabular-nums;
}

.team-0 { --team: light-dark(#e0a030, #e5ad4a); }
.team-1 { --team: light-dark(#2a7fb8, #4fa3dc); }
.team-2 { --team: light-dark(#d1587a, #e57d9a); }
.team-3 { --team: light-dark(#2f9e83, #46bd9f); }
.team-4 { --team: light-dark(#8063c9, #a189e6); }
.team-5 { --team: light-dark(#86a132, #a3bf4c); }
.team-6 { --team: light-dark(#a3643c, #c98960); }
.team-7 { --team: light-dark(#58697d, #93a5ba); }

body { background: var(--paper); }

.page { display: grid; grid-template-columns: minmax(0, 1fr) auto; align-items: start; }
.page > main { display: grid; grid-template-columns: minmax(0, 1fr); gap: 1rem; width: 100%; max-width: 84rem; margin-inline: auto; padding: 1.25rem; }


.answers { display: flex; flex-wrap: wrap; gap: 1rem; }
.answers > * { flex: 1 1 18rem; }
.answers > .verdict { flex: 3 1 28rem; }

.panel { display: flex; flex-direction: column; gap: 0.875rem; min-width: 0; padding: 1.25rem; border: 1px solid var(--border); border-radius: 12px; background: var(--card); overflow-wrap: anywhere; }
.panel :is(h2, h3, p, dl) { margin: 0; }
.panel > header { display: flex; flex-wrap: wrap; align-items: start; gap: 0.5rem; }
.panel > header hgroup { flex: 1 1 16rem; }
.panel > header h2 { font-size: 1.125rem; }

.legend { display: flex; flex-wrap: wrap; gap: 0.25rem 1rem; font-size: 0.8125rem; color: var(--muted-foreground); }
.team-name::before { content: ""; display: inline-block; width: 0.7em; height: 0.7em; margin-inline-end: 0.45em; border-radius: 3px; background: var(--team); }
.kind-icon { grid-row: span 2; display: grid; place-items: center; width: 1.875rem; height: 1.875rem; border-radius: 7px; color: var(--card); background: var(--team); }

.hour-axis { display: grid; grid-template-columns: repeat(8, 1fr); padding-top: 0.125rem; font-size: 0.75rem; color: var(--muted-foreground); }
.hour-axis span { display: flex; justify-content: center; width: calc(100% / 3); white-space: nowrap; }

.side-panel { position: sticky; top: var(--bar-height); width: 22.5rem; height: calc(100dvh - var(--bar-height)); padding: 1rem 1.25rem 1.5rem; overflow-y: auto; border-left: 1px solid var(--border); background: var(--card); overflow-wrap: anywhere; }
.side-panel [role="tabpanel"] { padding-top: 1rem; }

/* Labeled fields go two to a row, and anything else takes a row of its own. */
.fields { display: grid; grid-template-columns: repeat(2, minmax(0, 1fr)); align-items: end; gap: 0.625rem 0.75rem; }
.fields > * { min-width: 0; margin: 0; }
.fields > :not(label), .fields > .full { grid-column: 1 / -1; }
.fields > h3 { margin-top: 0.375rem; padding-top: 0.875rem; border-top: 1px solid var(--border); font-size: 0.9375rem; }
.fields > small { color: var(--muted-foreground); }
.fields .input { min-width: 0; white-space: nowrap; }
.fields .input input { width: 100%; min-width: 0; }
.fields .input::after { content: attr(data-unit); padding-inline-end: 0.375rem; color: var(--muted-foreground); font-weight: 400; }
.fields output { padding-block: 0.4rem; font-weight: 400; }

.toasts { --toasts-inset: auto auto 1rem 1rem; }

@media screen {
  .print-only { display: none; }
}

@media screen and (max-width: 60rem) {
  .side-panel { grid-column: 1 / -1; position: static; width: auto; height: auto; border-top: 1px solid var(--border); border-left: 0; }
  .side-panel.editing { position: fixed; inset: auto 0 0; z-index: 4; height: 58dvh; border-radius: 14px 14px 0 0; box-shadow: 0 -6px 30px #0004; }
  .page:has(.editing) { padding-bottom: 58dvh; }
}

@media (max-width: 40rem) {
  .page > main { padding: 0.625rem; }
  .panel { padding: 0.875rem; }
}

@media print {
  body { background: none; print-color-adjust: exact; }
  .page, .page > main { display: block; padding: 0; }
  .print-only { margin: 0 0.75rem 0.5rem; }
  .answers { flex-wrap: nowrap; }
  .panel { padding: 0.75rem; border: 0; break-inside: avoid; }
  .panel td { height: auto; padding-block: 0.3rem; }
  .page .screen-only { display: none; }
}

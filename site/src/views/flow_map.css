.map-frame { container-type: inline-size; overflow-x: auto; margin: -4px; padding: 4px; }
.map { position: relative; }
.map > svg { position: absolute; width: 100%; height: 100%; }

path { fill: none; stroke: var(--team); vector-effect: non-scaling-stroke; }
.ribbon { opacity: 0.28; }
.messages { stroke-width: 3; stroke-linecap: round; stroke-dasharray: 0 12; }

@media (prefers-reduced-motion: no-preference) {
  .messages { animation: travel 0.9s linear infinite paused; }
  .map:hover .messages { animation-play-state: running; }
}

@keyframes travel { to { stroke-dashoffset: -12; } }

.flow-card {
  position: absolute;
  translate: 0 -50%;
  display: grid;
  grid-template-columns: auto minmax(0, 1fr) auto;
  align-content: center;
  align-items: center;
  gap: 0 0.5rem;
  height: 58px;
  padding: 0 0.625rem;
  border: 1.5px solid color-mix(in srgb, var(--team) 55%, var(--card));
  border-radius: 9px;
  background: color-mix(in srgb, var(--team) 8%, var(--card));
  font-size: 0.8125rem;
  text-align: start;
}
.flow-card :is(b, small) { overflow: hidden; text-overflow: ellipsis; white-space: nowrap; }
.flow-card b { font-weight: 600; }
.flow-card small { grid-column: 2 / -1; color: var(--muted-foreground); font-size: 0.75rem; }

.flow-card.proposed { border: 1.5px dashed var(--highlight); }
.tag { position: absolute; top: -0.55rem; right: 0.625rem; padding-inline: 0.375rem; border-radius: 4px; color: var(--card); background: var(--highlight); font-size: 0.6875rem; font-weight: 600; line-height: 1rem; }

.flow-card:hover { border-color: var(--team); }
.flow-card[aria-current="true"] { border-color: var(--team); box-shadow: 0 0 0 3px color-mix(in srgb, var(--team) 45%, transparent); }

/* Without room for three columns, the map is an indented list, and ignores the layout's sizes. */
@container (max-width: 44rem) {
  .map { display: grid; gap: 0.625rem; height: auto !important; min-width: 0 !important; padding-top: 0.375rem; }
  .map > svg { display: none; }
  .flow-card { position: relative; inset: 0 !important; translate: none; width: auto !important; margin-left: calc(min(var(--depth), 5) * 1.25rem); }
}

/* The browser takes a finger that sets off up or down, and that cancels its stroke. */
.sketch { display: flex; align-items: end; gap: 2px; height: 100px; border-bottom: 1px solid var(--input); background: var(--muted); cursor: crosshair; touch-action: pan-y pinch-zoom; user-select: none; }
.sketch span { position: relative; flex: 1; border-radius: 2px 2px 0 0; background: var(--team); }
.sketch .busiest::before { content: "▾"; position: absolute; inset: auto 0 100%; color: var(--highlight); line-height: 0.9; text-align: center; }
.sketch-hint { display: block; margin-bottom: 0.5rem; color: var(--muted-foreground); }

.tools { display: grid; grid-template-columns: 1fr auto auto; gap: 0.375rem; }
.rates { width: 100%; font-size: 0.8125rem; }

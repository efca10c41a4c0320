.chart { padding: 1rem 0 0 4.75rem; }
.plot { position: relative; display: flex; height: 14rem; border-bottom: 1px solid var(--input); }

.grid-line { position: absolute; inset-inline: 0; border-top: 1px dashed var(--border); }
.grid-line:first-child { border-color: var(--highlight); }
.grid-line span { position: absolute; right: calc(100% + 0.5rem); display: grid; translate: 0 -50%; font-size: 0.75rem; line-height: 1.2; text-align: right; white-space: nowrap; }
.grid-line small { font-size: inherit; color: var(--muted-foreground); }

.hour { position: relative; display: flex; flex: 1; flex-direction: column-reverse; min-width: 0; padding-inline: 0.3%; border-radius: 4px 4px 0 0; }
.hour.shown { background: color-mix(in srgb, var(--foreground) 7%, transparent); }
.hour span { flex: none; background: var(--team); opacity: 0.8; transition: height 0.25s; }
.hour.shown span { opacity: 1; }
.hour b { align-self: center; color: var(--highlight); font-size: 0.75rem; white-space: nowrap; }

.readout strong { color: var(--foreground); }

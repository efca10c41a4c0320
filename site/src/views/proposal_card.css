#proposal { gap: 0.625rem; border: 1.5px dashed var(--highlight); background: color-mix(in srgb, var(--highlight) 4%, var(--card)); }
h2 { font-size: 0.9375rem; letter-spacing: 0; }
h2 .link { color: var(--highlight); font: inherit; text-align: start; white-space: normal; }

.answer { color: var(--highlight); font-size: 2rem; font-weight: 750; letter-spacing: -0.02em; line-height: 1.25; }
.answer small { font-size: 1rem; font-weight: 500; letter-spacing: 0; }

dl { display: grid; grid-template-columns: 1fr auto; gap: 0.125rem 0.75rem; padding-top: 0.625rem; border-top: 1px solid var(--border); font-size: 0.8125rem; }
dd { margin: 0; text-align: right; }

footer { display: flex; align-items: center; justify-content: space-between; gap: 0.5rem; color: var(--muted-foreground); }
footer, .primary { margin-top: auto; }

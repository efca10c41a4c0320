#editor { outline: none; scroll-margin-top: 1rem; }
header { position: sticky; top: -1rem; z-index: 1; display: flex; align-items: center; gap: 0.5rem; padding-block: 0.5rem; background: var(--card); }
#editor > header { margin-block: -0.5rem -0.25rem; }
h2 { flex: 1; margin: 0; font-size: 1.0625rem; }

.usage { display: grid; grid-template-columns: 1fr auto; gap: 0.125rem 0.75rem; padding: 0.625rem 0.75rem; border-radius: 8px; background: color-mix(in srgb, var(--team) 11%, var(--card)); font-size: 0.8125rem; }
.usage dt { color: inherit; font-weight: 400; }
.usage dd { margin: 0; text-align: right; }
.usage > :last-of-type { font-weight: 700; }

.growth { display: grid; grid-template-columns: repeat(3, 1fr); gap: 0.375rem; font-size: 0.8125rem; }
.growth div { padding: 0.375rem 0.5rem; border-radius: 7px; background: var(--muted); }
.growth dd { margin: 0; }
.growth dt + dd { font-weight: 600; }

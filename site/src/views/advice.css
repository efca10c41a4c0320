.scaled { display: grid; grid-template-columns: repeat(3, 1fr); gap: 0.375rem; font-size: 0.8125rem; }
.scaled div { padding: 0.375rem 0.5rem; border-radius: 7px; background: var(--muted); }
.scaled dd { margin: 0; }
.scaled dt + dd { font-weight: 600; }

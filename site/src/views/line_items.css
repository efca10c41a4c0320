.badge { margin-inline-start: 0.25rem; border: 1px dashed var(--highlight); color: var(--highlight); background: none; white-space: nowrap; }
.shared { display: inline-grid; }

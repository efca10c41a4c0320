.top-bar { grid-column: 1 / -1; position: sticky; top: 0; z-index: 5; display: flex; align-items: center; gap: 0.5rem; height: var(--bar-height); padding-inline: 1.25rem; color: #fff; background: #1f2d38; }
.top-bar h1 { display: flex; align-items: center; gap: 0.5rem; margin: 0; font-size: 1.0625rem; white-space: nowrap; }
.top-bar h1 :global(svg) { color: #f0b44c; font-size: 1.25rem; }

.title { flex: 0 1 18rem; width: 100%; min-width: 0; border-color: transparent; background: #ffffff14; text-overflow: ellipsis; }
#running-total { margin: 0 0.5rem 0 auto; padding-left: 0.5rem; font-weight: 600; white-space: nowrap; }

@media (max-width: 48rem) {
  .top-bar { gap: 0; padding-inline: 0.625rem; }
  .top-bar h1 { position: absolute; clip-path: inset(50%); }
  #running-total { margin-right: 0.125rem; font-size: 0.8125rem; }
}

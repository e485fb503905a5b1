.vendors :global(.data-table) { margin: 0; padding: 0 1rem; }
.vendors :global(:is(th, td).numeric) { padding-inline-start: 0; }
.sheet-bar p { flex: 1; margin: 0; }
.row-link { font-weight: 600; text-align: start; }
small { display: block; color: var(--muted-foreground); }
.locked { color: var(--warning); }
.event-tag { padding: 0.15rem 0.55rem; border-radius: 1rem; background: var(--tint); color: var(--ink); font-size: 0.78rem; font-weight: 600; }

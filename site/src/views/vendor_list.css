.vendors :global(.data-table) { margin: 0; padding: 0 1rem; }
.sheet-bar p { flex: 1; margin: 0; }
.row-link { font-weight: 600; text-align: start; }
small { display: block; color: var(--muted-foreground); }
.called-off { padding-inline: 0.55rem; font-weight: 600; }
.locked { color: var(--warning); }
.event-tag { padding: 0.15rem 0.55rem; border-radius: 1rem; background: var(--tint); color: var(--ink); font-size: 0.78rem; font-weight: 600; }

/* On a card, this padding holds the cell's label. */
@media (width >= 48rem) {
  .vendors :global(table) { min-width: 57.5rem; }
  .vendors :global(:is(th, td).numeric) { padding-inline-start: 0; }
  .vendors :global(:is(th, td).numeric + :not(.numeric)) { padding-inline-start: 0.75rem; }
}

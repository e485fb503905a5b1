.overdue-count { margin-inline-end: auto; }

.payments { display: grid; grid-template-columns: minmax(0, 1fr); gap: 1.25rem; padding: 1rem 0; }
header { display: flex; flex-wrap: wrap; align-items: start; justify-content: space-between; gap: 1rem; padding-inline: 1rem; }
h2 { margin: 0; padding-inline: 1rem; font-size: 1.15rem; }
small { display: block; color: var(--muted-foreground); font: 0.78rem var(--font-sans); }
strong { overflow-wrap: anywhere; }

dl { display: flex; flex-wrap: wrap; gap: 0.75rem 3.5rem; margin: 0; }
dl > div { display: grid; grid-template-columns: auto auto; align-content: start; gap: 0 1.25rem; }
dt { grid-column: 1 / -1; color: var(--muted-foreground); font-size: 0.8rem; font-weight: 600; }
dd { margin: 0; font: 1.7rem/1.2 var(--font-heading); }

.payments :global(.data-table) { margin: 0; padding: 0 1rem; }
.buttons { display: flex; align-items: center; justify-content: end; gap: 0.25rem; }
.dues .buttons { justify-content: start; }

@media (width >= 48rem) {
  :is(.dues, .receipts) :global(table) { min-width: 58rem; }
}

.guest-grid :global(.data-table) {
  margin: 0;
  padding: 0;
  border-block: 1px solid var(--border);
}

@media screen {
  .guest-grid :global(.data-table) { max-height: max(24rem, 100dvh - 25.5rem); }
}

.guest-grid :global(th:last-child), .guest-grid :global(td:last-child) { padding-inline-end: 0.9rem; }
.all-columns :global(table) { min-width: 59.5rem; }
.one-event :global(table) { min-width: 0; }
.guest-grid :global(:is(th, td)) { padding-inline: 0.4rem; }
.guest-grid :global(.table-select) { padding-inline: 0.9rem 0; }
.guest-grid :global(td.household) { font-weight: 600; }
.all-columns :global(td:nth-child(3)) { color: var(--muted-foreground); }
.all-columns :global(:is(th, td):nth-child(n + 4):nth-child(-n + 13)) { padding-inline: 0; text-align: center; }
.all-columns :global(:is(th, td):nth-child(3n + 5)) { border-inline-start: 1px solid var(--border); }
.guest-grid :global(.grid-news) { min-height: 0; margin: 0; padding-inline: 1rem; color: var(--warning); }

/* A refusal stays in sight when the grid runs on below the window. */
.guest-grid :global(.grid-news:not(:empty)) { position: sticky; bottom: 0; z-index: 6; padding-top: 0.5rem; background: var(--background); pointer-events: none; }

/* The grid has one row of headers, with names such as "Brunch adults", which screen readers get.
   On the screen, each event's name is a band across its three columns. */
.all-columns :global(th) { height: 3.7rem; padding-top: 1.7rem; overflow: visible; }
.all-columns :global(th:nth-child(n + 5)) { --tint: var(--dinner-tint); --ink: var(--dinner-ink); --band: "Rehearsal dinner"; }
.all-columns :global(th:nth-child(n + 8)) { --tint: var(--reception-tint); --ink: var(--reception-ink); --band: "Reception"; }
.all-columns :global(th:nth-child(n + 11)) { --tint: var(--brunch-tint); --ink: var(--brunch-ink); --band: "Brunch"; }
.all-columns :global(th:nth-child(3n + 5)) { --short-label: "Adults"; }
.all-columns :global(th:nth-child(3n + 6)) { --short-label: "Kids"; }
.all-columns :global(th:nth-child(3n + 7)) { --short-label: "Reply"; }
.one-event :global(:is(th, td):nth-child(3)) { --short-label: "Reply"; padding-inline: 0; text-align: center; }

.all-columns :global(th:nth-child(3n + 7))::before {
  content: var(--band) / "";
  position: absolute;
  inset: 0 0 auto -102px;
  background: var(--tint);
  color: var(--ink);
  font: 600 0.95rem/1.7rem var(--font-heading);
}

.all-columns :global(th:nth-child(n + 5):nth-child(-n + 13) .table-sort),
.one-event :global(th:nth-child(3) .table-sort) {
  justify-content: center;
  gap: 0;
  width: 100%;
  margin: 0;
  padding-inline: 0;
  font-size: 0;
}

.all-columns :global(th:nth-child(n + 5):nth-child(-n + 13) .table-sort)::before,
.one-event :global(th:nth-child(3) .table-sort)::before {
  content: var(--short-label) / "";
  font-size: 0.8rem;
}

.guest-grid :global(.table-sort svg) { width: 0.75rem; height: 0.75rem; }
.guest-grid :global(th:not([aria-sort$="ending"]) .table-sort svg) { display: none; }

/* These buttons cover their cells, so that a press anywhere in one counts. */
.guest-grid :global(td:has(> button)) { position: relative; }
.reply::before, .shuttle::before { content: ""; position: absolute; inset: 0; }

/* On a phone, a long name takes two lines, in a row of the same height. */
.one-event :global(td.household) { padding-block: 0; }
.one-event .name { display: -webkit-box; -webkit-box-orient: vertical; -webkit-line-clamp: 2; overflow: hidden; line-height: 1.15; white-space: normal; overflow-wrap: anywhere; }

.reply { display: inline-block; width: 2.7rem; border-radius: 1rem; font-size: 0.78rem; font-weight: 600; line-height: 1.4rem; text-align: center; }
.reply-yes { background: var(--success-soft); color: var(--success); }
.reply-no { background: var(--secondary); color: var(--muted-foreground); }
.reply-unknown { outline: 1px dashed var(--input); outline-offset: -1px; }
.dimmed { opacity: 0.55; }

.shuttle { display: inline-flex; justify-content: center; width: 2.7rem; color: var(--input); opacity: 0.35; vertical-align: middle; }
.shuttle:hover { opacity: 1; }
.shuttle[aria-pressed="true"] { background: none; color: var(--primary-text); opacity: 1; }

.adds { display: flex; align-items: center; gap: 0.2rem; }
.adds > :global(.money) { margin-inline-start: auto; }
.tips { display: flex; padding: 0.2rem; border-radius: 0.35rem; background: var(--warning-soft); color: var(--warning); font-size: 0.7rem; }

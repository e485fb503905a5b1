/* It's tight enough that a small laptop has room for two warnings and three vendors. */
.selection { gap: 0.3rem; padding: 0.6rem 0.8rem 0; border-color: var(--primary-text); }
.selection > header { align-items: center; gap: 0; }
.selection h2 { font-size: 1.05rem; line-height: 1.15; }
.selection h3 { font-size: 0.72rem; }
.out-of-sight { color: var(--warning); font-size: 0.78rem; font-weight: 600; line-height: 1.2; }
.caution { gap: 0.35rem; padding: 0.25rem 0.4rem; font-size: 0.75rem; line-height: 1.25; }

.savings { display: grid; grid-template-columns: repeat(auto-fit, minmax(9rem, 1fr)); gap: 0 1.5rem; margin: 0; }
dt { color: var(--muted-foreground); font-size: 0.8rem; }
dd { margin: 0; font: 1.45rem/1.15 var(--font-heading); }

/* A vendor's reason runs on under its amount. */
.selection :global(.effects > li) { display: grid; grid-template-columns: 1fr auto; gap: 0 0.5rem; padding-block: 0.2rem; line-height: 1.25; }
.selection :global(.effects > li > :first-child) { display: contents; }
.selection :global(.effects small) { grid-area: 2 / 1 / auto / -1; font-size: 0.75rem; }

footer {
  position: sticky;
  bottom: 0;
  display: flex;
  flex-wrap: wrap;
  gap: 0.25rem;
  padding-block: 0.25rem 0.6rem;
  background: var(--background);
}

footer > button { padding-inline: 0.45rem; }
footer:has(.more) { border-top: 1px solid var(--border); }
.more { display: flex; flex-basis: 100%; align-items: center; gap: 0.25rem; padding: 0; color: var(--primary-text); font-size: 0.75rem; font-weight: 600; }

@media screen and (width >= 79rem) {
  .savings { grid-template-columns: 1fr; }
  .savings > div { display: flex; flex-wrap: wrap; align-items: baseline; justify-content: space-between; }
}

/* With no room beside the grid, it stays in sight at the bottom of the window, but under
   the reply or bus that was just clicked. clear_of_click.stet says where that is. */
@media screen and (width < 79rem) {
  .selection { position: sticky; bottom: 0.5rem; z-index: 5; max-height: clamp(6rem, 100dvh - var(--clicked-bottom, 0px) - 0.5rem, 38dvh); overflow-y: auto; box-shadow: 0 -4px 24px #0003; }
}

.selection { border-color: var(--primary-text); }
.out-of-sight { color: var(--warning); font-size: 0.8rem; font-weight: 600; }
.savings { display: grid; grid-template-columns: repeat(auto-fit, minmax(8rem, 1fr)); gap: 0.5rem; margin: 0; }
dt { color: var(--muted-foreground); font-size: 0.8rem; }
dd { margin: 0; font: 1.8rem/1.2 var(--font-heading); }

footer {
  position: sticky;
  bottom: -1rem;
  display: flex;
  flex-wrap: wrap;
  gap: 0.5rem;
  margin-bottom: -1rem;
  padding-block: 0.4rem 1rem;
  background: var(--background);
}

/* With no room beside the grid, it stays in sight at the bottom of the window. */
@media screen and (width < 79rem) {
  .selection { position: sticky; bottom: 0.5rem; z-index: 5; max-height: 38dvh; overflow-y: auto; box-shadow: 0 -4px 24px #0003; }
}

@import "stet/look";

@palette { color: #35604f; gray: warm }

:root {
  --font-heading: "Iowan Old Style", "Palatino Linotype", Palatino, Georgia, "Liberation Serif", serif;
  --card-radius: 14px;
  --paper: light-dark(#f4f0e6, #100f0d);
  --dinner-ink: light-dark(#84465f, #e6abc3);
  --dinner-tint: light-dark(#f7e9ee, #38242c);
  --reception-ink: light-dark(#2f604d, #9bd0b8);
  --reception-tint: light-dark(#e5f0e9, #1f3129);
  --brunch-ink: light-dark(#3f5d8a, #a9c3ea);
  --brunch-tint: light-dark(#e8eef7, #222b3a);
}

.event-dinner { --ink: var(--dinner-ink); --tint: var(--dinner-tint); }
.event-reception { --ink: var(--reception-ink); --tint: var(--reception-tint); }
.event-brunch { --ink: var(--brunch-ink); --tint: var(--brunch-tint); }

html, body { background: var(--paper); }
h2 { font-family: var(--font-heading); letter-spacing: 0; }

.page { display: grid; grid-template-columns: minmax(0, 1fr); gap: 1rem; max-width: 100rem; margin: auto; padding: calc(0.8rem + var(--page-gap, 0px)) 1rem 1rem; }

.overview { display: grid; grid-template-columns: 1.3fr repeat(3, 1fr); gap: 0.75rem; }

.tab-bar { display: flex; flex-wrap: wrap; align-items: center; justify-content: space-between; gap: 0.5rem 1rem; margin-block: -0.3rem; }
.tab-bar [role="tablist"] { border: 0; box-shadow: none; }
.tab-bar [role="tab"] { font: 600 1.1rem var(--font-heading); }
[role="tabpanel"] { margin: 0; padding: 0; }

/* Each tab is a wide sheet, with a panel beside it if there's room. */
.with-panel { display: grid; grid-template-columns: minmax(0, 1fr) clamp(16rem, 100vw - 66rem, 22rem); gap: 1rem; align-items: start; }
.sheet, .panel { border: 1px solid var(--border); border-radius: var(--card-radius); background: var(--background); }
.sheet-bar { display: flex; flex-wrap: wrap; align-items: center; gap: 0.5rem; padding: 0.7rem 0.9rem; }
.sheet-bar > .end { margin-inline-start: auto; }
.sheet-hint { margin: 0; padding: 0.6rem 1rem; color: var(--muted-foreground); font-size: 0.8rem; }

.panel { display: grid; gap: 0.7rem; align-content: start; padding: 1rem 1.1rem; overflow-wrap: anywhere; }
.panel > header { display: flex; align-items: start; justify-content: space-between; gap: 0.5rem; }
.panel :is(h2, h3, p) { margin: 0; }
.panel h2 { font-size: 1.25rem; }
.panel h3 { color: var(--muted-foreground); font: 600 0.8rem var(--font-sans); }

/* Lines of a bill, each with its amount at the end. */
.ledger { margin: 0; padding: 0; list-style: none; }
.ledger > li { display: flex; justify-content: space-between; gap: 1rem; margin: 0; padding-block: 0.35rem; border-top: 1px solid var(--border); }
.ledger small { display: block; color: var(--muted-foreground); }

.caution { display: flex; gap: 0.5rem; margin: 0; padding: 0.35rem 0.6rem; border-radius: 0.5rem; background: var(--warning-soft); color: var(--warning); font-size: 0.82rem; }
.caution > svg { flex: none; margin-top: 0.15em; }

.form-dialog { width: min(34rem, 100vw - 2rem); }
.pair { display: grid; grid-template-columns: repeat(2, minmax(0, 1fr)); gap: 0.75rem; }
.beside-field { align-self: end; padding-bottom: 0.35rem; }

@media screen and (width >= 79rem) {
  .panel { max-height: max(29.8rem, 100dvh - 19.7rem); overflow-y: auto; }
}

@media (width < 79rem) {
  .with-panel { grid-template-columns: minmax(0, 1fr); }
  .overview { grid-template-columns: repeat(3, minmax(0, 1fr)); gap: 0.6rem; }
  .overview > :first-child { grid-column: 1 / -1; }
}

@media (width < 42rem) {
  .page { padding-inline: 0.6rem; }
  .tab-bar [role="tab"] { font-size: 0.95rem; }
  .overview { grid-template-columns: minmax(0, 1fr); }
}

/* Notices are at the bottom right, unless one of two things moves them. The widget sets its own
   max-height inline, hence !important.

   First, app.stet gives them this class while the selection's panel is shown. They keep clear of the
   rows' boxes, and of the panel, which is on the right, or in a narrow window at the bottom. */
.toasts.beside-selection { --toasts-inset: auto auto 1rem calc(50% - 26rem); }

@media (width < 79rem) {
  .toasts.beside-selection { --toasts-inset: 1rem 1rem auto auto; max-height: min(45dvh, 24rem) !important; overflow-y: auto; }
}

/* Second, if they'd cover the reply or bus that was just clicked, clear_of_click.stet moves them up
   or down from there. This rule outranks the first, and covers Stet's own #notices too. */
.notices-moved :is(.toasts, #notices) { top: var(--notices-top) !important; bottom: auto !important; max-height: var(--notices-room) !important; overflow-y: auto; }

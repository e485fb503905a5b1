/* It's tight enough that a verdict of two lines doesn't push the grid off a laptop's screen. */
.totals {
  display: grid;
  gap: 0.5rem;
  align-content: space-between;
  padding: 0.9rem 1.25rem;
  border-radius: var(--card-radius);
  background: linear-gradient(140deg, #2f4f43, #1e362e);
  color: #f7f3e8;
  print-color-adjust: exact;
}

dl { display: flex; flex-wrap: wrap; justify-content: space-between; gap: 0.5rem 1rem; margin: 0; }
dt { color: #e6c98f; font-size: 0.75rem; font-weight: 600; letter-spacing: 0.1em; text-transform: uppercase; }
dd { margin: 0; color: #c9d6cd; font-size: 0.75rem; }
dd.total { color: inherit; font: 2.2rem/1.2 var(--font-heading); }
p { margin: 0; line-height: 1.25; }

.range { position: relative; height: 0.8rem; border-radius: 1rem; background: #ffffff1f; }
.range > div { position: absolute; inset: 0 auto 0 0; border-radius: inherit; transition: width 0.3s; }
.range-low { background: #e6c98f; }
.range-high { background: repeating-linear-gradient(120deg, #e6c98f 0 2px, #e6c98f30 2px 6px); }
.range > .range-budget { inset-block: -0.35rem; border-right: 2px solid white; border-radius: 0; }

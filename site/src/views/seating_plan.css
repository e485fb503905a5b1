figure { display: grid; gap: 0.5rem; margin: 0; padding-top: 0.6rem; border-top: 1px solid var(--border); }
figcaption { color: inherit; font-size: inherit; }
small { display: block; color: var(--muted-foreground); }

.fleet { display: flex; flex-wrap: wrap; align-items: center; gap: 0.4rem 0.5rem; }
.round-table { width: min(4.6rem, 25% - 0.4rem); }
.bus { max-width: 100%; }
.lone { --ink: var(--warning); --tint: var(--warning-soft); }
.lone .body { stroke: var(--warning-mark); }
.body { fill: var(--tint); }
.windshield { fill: none; stroke: var(--ink); stroke-width: 2; stroke-linecap: round; opacity: 0.4; }
text { fill: var(--ink); font: 10px var(--font-heading); text-anchor: middle; }

circle { transition: fill 0.3s; }
.seat-yes { fill: var(--ink); stroke: var(--ink); }
.seat-unknown { fill: var(--ink); fill-opacity: 0.25; stroke: var(--ink); }
.seat-spare { fill: var(--input); opacity: 0.3; }

.legend { display: flex; flex-wrap: wrap; gap: 0 1rem; color: var(--muted-foreground); font-size: 0.8rem; }
.legend > ::before { content: ""; display: inline-block; width: 0.65rem; height: 0.65rem; margin-inline-end: 0.3rem; border-radius: 50%; }
.key-yes::before { background: var(--reception-ink); }
.key-unknown::before { background: color-mix(in srgb, var(--reception-ink) 30%, transparent); box-shadow: inset 0 0 0 1.5px var(--reception-ink); }
.key-spare::before { background: var(--input); opacity: 0.3; }

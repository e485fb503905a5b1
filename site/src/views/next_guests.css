.sheet > h2 { margin: 0.4rem 1rem 0; font-size: 1.25rem; }
.price { font: 2.6rem/1.1 var(--font-heading); }

.chart { display: flex; gap: 0.25rem; padding: 0 1rem 0.4rem; overflow-x: auto; }
.bar { display: grid; grid-template-columns: minmax(0, 1fr); flex: 1 0 1.4rem; gap: 0.3rem; min-width: 0; padding: 0; background: none; }
.bar-stack { display: flex; flex-direction: column; justify-content: end; height: clamp(19rem, 100dvh - 31rem, 28rem); border-bottom: 2px solid var(--ink); }

.for-steps, .for-heads { flex: none; opacity: 0.6; transition: height 0.3s, opacity 0.15s; print-color-adjust: exact; }
.for-steps { border-radius: 0.3rem 0.3rem 0 0; background: var(--warning-mark); }
.for-heads { background: var(--ink); }
.bar:is(:hover, [aria-pressed="true"]) :is(.for-steps, .for-heads) { opacity: 1; }

.bar-label { display: grid; gap: 0.2rem; justify-items: center; padding-bottom: 0.3rem; color: var(--muted-foreground); font-size: 0.78rem; white-space: nowrap; }
.peak { color: var(--warning); font-weight: 600; }
.amount { writing-mode: vertical-rl; rotate: 180deg; }
.place { border-radius: 1rem; color: var(--muted-foreground); font-size: 0.75rem; line-height: 1.3rem; text-align: center; }
.bar[aria-pressed="true"] .place { background: var(--ink); color: var(--card); }

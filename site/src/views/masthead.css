.masthead { display: flex; flex-wrap: wrap; align-items: center; gap: 0.25rem 1rem; }
h1 { margin: 0; font: italic 2rem/1.2 var(--font-heading); letter-spacing: 0; overflow-wrap: anywhere; }
.tools { margin-inline-start: auto; }
p { margin: 0.35rem 0 0; }
.rings { width: 2.4rem; margin-inline-end: -0.3rem; fill: none; stroke: #c39a4b; stroke-width: 1.8; }

.party { display: grid; grid-template-columns: 1.3fr 1fr 1fr 1.5fr; gap: 0.3rem 0.6rem; align-items: center; padding: 0.6rem 0.8rem; border-radius: 0.6rem; background: var(--tint); }
.party + .party { margin-top: -0.8rem; }
strong { color: var(--ink); font: 600 1.05rem var(--font-heading); }
label, input, select { min-width: 0; }
input:not([type="checkbox"]), select { width: 100%; }
.preview { margin: 0; font: 1.15rem var(--font-heading); }

@media (width < 32rem) {
  .party { grid-template-columns: 1fr 1fr 1.7fr; }
  strong { grid-column: 1 / -1; }
}

/* These come before the bill, and stay in sight as it scrolls. */
.commands { position: sticky; top: -1rem; z-index: 1; gap: 0.15rem; margin: -0.3rem -0.4rem -0.3rem 0; padding-block: 0.3rem; background: var(--background); }
.commands > button { padding-inline: 0.45rem; }

.selection { border-color: var(--primary-text); }
.savings { display: grid; grid-template-columns: 1fr 1fr; gap: 0.5rem; margin: 0; }
dt { color: var(--muted-foreground); font-size: 0.8rem; }
dd { margin: 0; font: 1.8rem/1.2 var(--font-heading); }

footer {
  position: sticky;
  bottom: -1rem;
  display: flex;
  gap: 0.5rem;
  margin-bottom: -1rem;
  padding-block: 0.4rem 1rem;
  background: var(--card);
}

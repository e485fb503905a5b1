.event-card {
  display: flex;
  flex-direction: column;
  gap: 0.25rem;
  padding: 0.8rem 1rem;
  border: 1px solid var(--border);
  border-radius: var(--card-radius);
  background: linear-gradient(var(--tint), var(--card) 70%);
}

header, .next-guest { display: flex; flex-wrap: wrap; align-items: baseline; justify-content: space-between; gap: 0 0.5rem; }
h2 { margin: 0; color: var(--ink); font-size: 1.15rem; }
p { margin: 0; }
.heads { color: var(--muted-foreground); font-size: 0.8rem; }
.next-guest { margin-bottom: auto; }
.next-guest strong { font: 1.9rem/1.3 var(--font-heading); }
.free { padding: 0.35rem 0.6rem; border-radius: 0.5rem; background: var(--tint); color: var(--ink); font-size: 0.82rem; }

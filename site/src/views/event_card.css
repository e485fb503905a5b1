.event-card {
  display: flex;
  flex-direction: column;
  gap: 0.25rem;
  padding: 0.8rem 0.85rem;
  border: 1px solid var(--border);
  border-radius: var(--card-radius);
  background: linear-gradient(var(--tint), var(--card) 70%);
}

header, .next-guest { display: flex; flex-wrap: wrap; align-items: baseline; justify-content: space-between; gap: 0 0.5rem; }
header { align-items: center; }
label { gap: 0.4rem; margin: 0; color: var(--muted-foreground); font-size: 0.76rem; }
h2 { margin: 0; color: var(--ink); font-size: 1.05rem; }
p { margin: 0; }
.heads { margin-block: -0.2rem 0.1rem; color: var(--muted-foreground); font-size: 0.76rem; line-height: 1.2; }
.next-guest { align-items: center; margin-bottom: auto; line-height: 1.2; }
small { display: block; color: var(--muted-foreground); }
.next-guest strong { font: 1.9rem/1.1 var(--font-heading); }
.free { padding: 0.35rem 0.6rem; border-radius: 0.5rem; background: var(--tint); color: var(--ink); }
.free, .caution { font-size: 0.78rem; }
.calm { background: var(--tint); color: var(--ink); }
.called-off { --ink: var(--muted-foreground); --tint: var(--secondary); }
.news { margin-block: auto; font: italic 1.1rem var(--font-heading); }

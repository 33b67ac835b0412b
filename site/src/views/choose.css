.street {
  display: grid;
  align-content: start;
  justify-content: stretch;
  gap: 0.35rem;
  padding: 0.75rem 0.85rem;
  border: 1px solid var(--border);
  border-radius: var(--radius);
  background: var(--card);
  text-align: start;
}
.street:hover { border-color: var(--muted-foreground); }
.street[aria-pressed="true"] { border-color: var(--primary); box-shadow: 0 0 0 1px var(--primary); }
b { font: 600 1.15rem var(--font-heading); }
small { display: flex; flex-wrap: wrap; justify-content: space-between; column-gap: 0.5rem; color: var(--muted-foreground); }
.purse { --coin-size: min(1.6rem, (50cqw - 2.3rem) / 8); display: flex; }
.best, .best-set { color: var(--cream); }
h3 { margin-top: 0.6rem; }

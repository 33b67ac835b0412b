.coin-card {
  --coin-size: 3.5rem;
  position: relative;
  display: flex;
  align-items: center;
  gap: 0.7rem;
  padding: 0.75rem;
  border: 1px solid var(--border);
  border-radius: var(--radius);
  background: var(--card);
  text-align: start;
  transition: border-color 0.2s, box-shadow 0.2s;
}
.coin-card:hover, .sounding { border-color: var(--metal); }
.sounding { box-shadow: 0 0 1.2rem -0.4rem var(--metal); }
.words { display: grid; gap: 0.1rem; line-height: 1.3; }
b { font: 600 1.15rem var(--font-heading); }
.worth { color: var(--metal); font-size: 0.9rem; white-space: nowrap; }
small { color: var(--muted-foreground); }
.new {
  position: absolute;
  inset: -0.45rem 0.6rem auto auto;
  padding: 0 0.45rem;
  border-radius: 1rem;
  background: var(--metal);
  color: #1c1420;
  font-size: 0.7rem;
  font-weight: 600;
}

@container (max-width: 29rem) {
  .coin-card { --coin-size: 2.6rem; gap: 0.45rem; padding: 0.55rem; }
}

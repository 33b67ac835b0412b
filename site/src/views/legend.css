.legend {
  --coin-size: 2.5rem;
  grid-area: prints;
  display: grid;
  grid-template-columns: repeat(4, minmax(0, 1fr));
  gap: 0.7rem 0.3rem;
  margin: 0;
  padding: 0.7rem 0.3rem;
  border: 1px solid var(--border);
  border-radius: var(--radius);
  list-style: none;
}
.legend:has(> :nth-child(6):last-child) { grid-template-columns: repeat(3, minmax(0, 1fr)); }
li { display: grid; justify-items: center; margin: 0; }
b { font: 600 1.05rem var(--font-heading); }
small { color: var(--metal); }

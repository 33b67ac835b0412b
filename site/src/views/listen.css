.advice p { flex: 1; }

.keys { display: grid; grid-template-columns: repeat(4, minmax(0, 1fr)); gap: 0.6rem; }
.keys:has(> :nth-child(6):last-child) { grid-template-columns: repeat(3, minmax(0, 1fr)); }
.key {
  --coin-size: min(3.75rem, 12cqw);
  position: relative;
  display: grid;
  justify-content: center;
  justify-items: center;
  gap: 0;
  padding: 0.6rem 0.2rem;
  border: 1px solid var(--border);
  border-radius: var(--radius);
  background: var(--card);
  touch-action: manipulation;
}
.key:enabled:hover { border-color: var(--metal); }
.key:enabled:active { translate: 0 2px; }
.key b { font: 600 1.05rem var(--font-heading); }
.key small { color: var(--metal); }

.tray {
  --coin-size: min(3.4rem, 11.8cqw);
  display: flex;
  align-items: center;
  justify-content: center;
  min-height: calc(var(--coin-size) + 1.4rem);
  border: 1px dashed #5b4b69;
  border-radius: var(--radius);
}
.listed { position: relative; padding: 0; touch-action: manipulation; }
.listed :global(svg:not(.coin)) {
  position: absolute;
  inset: -0.1rem 0 auto auto;
  width: 1rem;
  height: 1rem;
  padding: 0.15rem;
  border-radius: 50%;
  background: var(--accent);
}

.sum { color: var(--muted-foreground); }
.sum b { color: var(--cream); font: 600 1.5rem var(--font-heading); }

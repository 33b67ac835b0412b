.stage {
  grid-area: stage;
  position: relative;
  overflow: hidden;
  border: 1px solid var(--border);
  border-radius: calc(var(--radius) * 1.4);
  box-shadow: 0 1rem 3rem -1rem black;
}
svg { display: block; width: 100%; height: auto; }

.takings {
  position: absolute;
  inset: 0.7rem 0.7rem auto auto;
  padding: 0.25rem 0.9rem;
  border-radius: 2rem;
  background: rgb(16 10 20 / 0.8);
  color: var(--muted-foreground);
  font-size: 0.9rem;
}
.takings b { margin-inline-start: 0.25rem; color: var(--cream); font: 600 1.2rem var(--font-heading); }

.up { translate: 0 400px; }

@media (prefers-reduced-motion: no-preference) {
  .view { transition: translate 0.45s ease-in-out; }
}

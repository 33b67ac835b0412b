.prints { grid-area: prints; display: grid; gap: 0.5rem; margin: 0; }
figcaption { color: var(--muted-foreground); font-size: 0.85rem; }

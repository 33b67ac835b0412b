.prints { grid-area: prints; display: grid; gap: 0.5rem; margin: 0; }
figcaption { color: var(--muted-foreground); font-size: 0.85rem; }
.lane { position: relative; margin: 0; }
.lane figcaption { position: absolute; inset: 0.2rem 0.55rem auto auto; color: var(--cream); }
.lane figcaption::first-letter { text-transform: uppercase; }

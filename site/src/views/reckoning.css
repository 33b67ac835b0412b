h2.right { color: var(--right); }
.gifts :global(.heap) { --coin-size: min(1.9rem, 6.8cqw); }
.gifts button { min-width: 3.6rem; }

h2.right { color: var(--right); }
.gifts :global(.heap) { --coin-size: min(1.9rem, 6.8cqw); }
.gifts :global(td) { height: auto; padding-block: 0.3rem; }
.gifts button { min-width: 3.6rem; }

@container (max-width: 32rem) {
  .gifts :global(:is(th, td)) { padding-inline: 0.35rem; }
}

@container (max-width: 20rem) {
  .gifts :global(:is(th, td)) { padding-inline: 0.2rem; }
}

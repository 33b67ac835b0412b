.ledger :global(td) { height: auto; padding-block: 0.3rem; }
.right { color: var(--right); }
.wrong { color: var(--wrong); }

@container (max-width: 32rem) {
  .ledger :global(:is(th, td)) { padding-inline: 0.35rem; }
}

/* On the narrowest phones, a table with heaps of coins needs still more room. The others fit. */
@container (max-width: 20rem) {
  .ledger:has(:global(.heap)) :global(:is(th, td)) { padding-inline: 0.2rem; }
}

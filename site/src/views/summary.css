.round :global(td) { height: auto; padding-block: 0.3rem; }
.right { color: var(--right); }
.wrong { color: var(--wrong); }

@container (max-width: 32rem) {
  .round :global(:is(th, td)) { padding-inline: 0.35rem; }
}

@container (max-width: 20rem) {
  .round :global(:is(th, td)) { padding-inline: 0.2rem; }
}

h3 { margin-block: 0.6rem -0.5rem; }
.sets :global(td) { height: auto; padding-block: 0.3rem; }
.right { color: var(--right); }
.wrong { color: var(--wrong); }

@container (max-width: 32rem) {
  .sets :global(:is(th, td)) { padding-inline: 0.35rem; }
}

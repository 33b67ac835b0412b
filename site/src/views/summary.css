.heap { --coin-size: min(1.6rem, 4vw); display: flex; }
.round :global(td) { height: auto; padding-block: 0.3rem; }
.right { color: var(--right); }
.wrong { color: var(--wrong); }

@media (max-width: 30rem) {
  .round :global(:is(th, td)) { padding-inline: 0.35rem; }
}

.matrix { --coin-size: min(1.7rem, 6.8cqw); --hole-color: #8b7a9a; }
.matrix :global(th), .matrix :global(td) { height: auto; min-width: 0; padding: 2px; text-align: center; }
.matrix :global(:is(th, td):first-child) { padding-inline-start: 0.4rem; text-align: start; }
.matrix :global(th) { padding-block: 0.4rem; }
.matrix :global(th svg), th :global(.hole) { display: block; margin: auto; }

.fell { display: flex; align-items: center; gap: 0.4rem; }

.tally {
  --tint: var(--wrong);
  display: block;
  border-radius: 6px;
  background: color-mix(in oklab, var(--tint) var(--share, 0%), transparent);
  font-weight: 600;
  line-height: 1.8rem;
}
.right { --tint: var(--right); }
.zero { color: #54485f; font-weight: 400; }

@container (max-width: 29rem) {
  .name { position: absolute; clip-path: inset(50%); }
}

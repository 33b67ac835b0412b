h2.right { color: var(--right); }

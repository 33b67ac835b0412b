h2 { flex: 1; }
h2.right { color: var(--right); }

.comparison {
  display: grid;
  gap: 0.7rem;
  padding: 0.9rem;
  border: 1px solid var(--border);
  border-radius: var(--radius);
  background: var(--card);
}
.comparison b { color: var(--cream); font: 600 1.5rem var(--font-heading); }

.marks { display: flex; justify-content: center; margin: 0; padding: 0; list-style: none; }
.marks li { --coin-size: min(3.25rem, 10.5cqw); flex: 0 1 5rem; min-width: 0; margin: 0; display: grid; justify-items: center; gap: 0.2rem; }
.slot { display: grid; justify-items: center; }
.slot small { color: var(--muted-foreground); font-size: min(0.8rem, 3.1cqw); }
.sign { display: flex; color: var(--wrong); font-size: 1.2rem; }
.right .sign { color: var(--right); }

.dots { display: flex; gap: 0.3rem; }
.dots span {
  display: grid;
  place-items: center;
  width: 1.15rem;
  height: 1.15rem;
  border: 2px solid var(--border);
  border-radius: 50%;
  color: var(--background);
  font: 700 0.7rem/1 var(--font-sans);
}
.dots .now { border-color: var(--cream); }
.dots .right { border-color: var(--right); background: var(--right); }
.dots .wrong { border-color: var(--wrong); background: var(--wrong); }

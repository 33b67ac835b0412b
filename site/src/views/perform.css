.where { font-size: 0.9rem; }
form { display: grid; grid-template-columns: minmax(0, 12rem) auto; justify-content: start; align-items: end; gap: 0.75rem; }
input, form button { height: 3rem; }
input { font: 600 1.5rem var(--font-heading); }
#refusal { color: var(--wrong); }

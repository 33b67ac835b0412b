h2 { margin: 0; }
form { display: grid; grid-template-columns: minmax(0, 12rem) auto; justify-content: start; gap: 0.75rem; margin: 0; }
form button { align-self: end; margin: 0; }
input, form button { height: 3rem; }
input { font: 600 1.5rem var(--font-heading); }
#refusal { color: var(--wrong); }

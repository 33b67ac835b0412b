h3 { margin-block: 0.6rem -0.5rem; }

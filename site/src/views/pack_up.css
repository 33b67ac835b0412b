.where { font-size: 0.9rem; }

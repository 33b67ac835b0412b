.hint { grid-area: prints; margin: 0; font-size: 0.85rem; line-height: 1.8; }

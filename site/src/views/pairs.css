.pair { --coin-size: 1.7rem; display: flex; align-items: center; }
.pair > span { margin-inline-start: 0.5rem; white-space: normal; }

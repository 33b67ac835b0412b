/* This cuts a row in half, which shows that there are more to scroll to. */
.pairs { max-height: 13.6rem; }
.pair { --coin-size: 1.7rem; display: flex; align-items: center; }
.pair > span { margin-inline-start: 0.5rem; }

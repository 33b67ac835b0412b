label { width: fit-content; }

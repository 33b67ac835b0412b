# Count the Busker's Coins

Learn the ring of six invented coins, then total a handful by ear as they bounce into an open case.

# burnin
Tracks which of a burn-in board's 128 sockets hold parts, have failed or are masked.

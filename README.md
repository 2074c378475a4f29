# Whose Cargo Is Next

An HTTP service, on Postgres, that tracks how much jointly produced oil each partner has taken, and decides who is entitled to the next tanker load.

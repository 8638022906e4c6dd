# chains
Covers an acyclic graph with the fewest chains, and finds the largest set of mutually unordered nodes.

# Notes

## Open questions about the spec
- **What goes with the chains in the stricter mode?** The spec only promises an equally large
  unordered set in the ordinary mode, and with direct edges there often isn't one. So that mode
  returns a bottleneck as its evidence: some nodes that have too few direct predecessors to go round.
- **May a weight be zero or negative?** The spec says "integer", so any Int is accepted. Such a node
  is never chosen, but it still orders the nodes around it.
- **Which nodes "could all be active at once"?** Those of which none reaches another, by any number
  of edges. The weighted search has no stricter mode.
- **Is quadratic time acceptable on some graphs?** The spec gives no sizes or times. Most graphs of a
  million nodes take seconds, but some long, narrow ones of 100,000 take over a minute (README.md,
  Speed). Each reordering of the solver's work that was tried only changed which graphs are slow.
  Ruling them out would take another algorithm, with new proofs.

## Rules that must always hold
1. Every job is on exactly one machine: each node lies in exactly one chain.
2. A machine can run its jobs in the order given: each member of a chain reaches the next, and in the
   stricter mode it has an edge to the next.
3. No job in the unordered set, or in the heaviest set, can follow another one in it.
4. I couldn't have done with fewer machines, or found a larger unordered set. In the ordinary mode the
   two numbers are equal.
5. No set that could be active at once weighs more than the heaviest set, and its weight is exact.
6. A graph with a cycle, or with an edge to a node that isn't there, is refused, and any other graph
   that fits gets an answer.

## Other rules
- An edge from a node to itself is a cycle of one node.
- A graph with several faults is refused for the first of these: its size, its first edge to a missing
  node, a cycle. If both ends of that edge are missing, its start is the one that's named. The cycle
  that's reported has no node twice, but needn't be the shortest.
- A graph may have no nodes, and then every answer is empty.

# Notes

## Open questions about the spec
None.

## Rules that must always hold
1. Every job is on exactly one machine: each node lies in exactly one chain.
2. A machine can run its jobs in the order given: each member of a chain reaches the next, and in the
   stricter mode it has an edge to the next.
3. No job in the unordered set, or in the heaviest set, can follow another one in it.
4. I couldn't have done with fewer machines, or found a larger unordered set. In the ordinary mode the
   two numbers are equal.
5. No set that could be active at once weighs more than the heaviest set, and its weight is exact.
6. A graph with a cycle, or with an edge to a node that isn't there, is refused, and any other graph
   that fits gets an answer. A plan is only refused when too few machines are available.
7. No allowed plan is cheaper than the one I get, and its evidence passes the check in README.md, which
   no dearer plan can pass.
8. In a plan, every job is on exactly one machine, every route really leads from one job to the next,
   and the stated costs are exactly what those machines pay.
9. A plan never uses more machines than I have. If I don't say how many, it uses the fewest possible.
10. When I'm told that my current plan was kept, each machine has just the jobs that I gave it, in the
    order that I gave them.
11. When I'm told that it wasn't, I get just the plan that I'd have got without giving one.

## Other rules
- The stricter mode's evidence is a bottleneck: some nodes that have too few direct predecessors to go
  round.
- A weight may be any Int. A node whose weight is zero or less is never chosen, but it still orders the
  nodes around it.
- The weighted search has no stricter mode. Nodes could be active at once if none reaches another, by
  any number of edges.
- A plan takes seconds for a regular timetable, two shifts, a depot or many separate parts, even with
  uneven costs, start and end costs, and spare machines. Quadratic time on some unusual graphs is
  acceptable, so long as README.md names them.
- An edge from a node to itself is a cycle of one node.
- A graph with several faults is refused for the first of these: its size, its first edge to a missing
  node, a cycle. If both ends of that edge are missing, its start is the one that's named. The cycle
  that's reported has no node twice, but needn't be the shortest.
- A graph may have no nodes, and then every answer is empty.
- A negative number of machines is too few, even for no jobs, so it's refused and doesn't panic.
- In the stricter mode, a current plan that rule 9 allows is kept unless the plan that I'd otherwise get is
  cheaper. That comes before the rule that a tie goes to the fewest machines.
- A current plan is never kept if it has more machines than are available, or more than the fewest when no
  number is given, even if the plan that I then get costs more.
- A current plan is costed by this request's costs. Between two jobs it takes the cheapest edge, and of
  equally cheap ones the earliest. Its machines may come in any order, and one with no jobs is ignored.
- A current plan that's out of date is no error, and just isn't kept.

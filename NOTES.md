# Notes

## Open questions about the spec
None.

## Rules that must always hold
1. Every job is on exactly one machine, and that machine can run its jobs in the order given. Each job
   reaches the next, by one edge in the stricter mode, and a plan's routes really lead from one to the next.
2. I couldn't have done with fewer machines, or found a larger unordered set, and in the ordinary mode
   those two numbers are equal. Only a plan for which I say how many machines I have may use more than the
   fewest, and it never uses more than I have.
3. No job in the unordered set, or in the heaviest set, can follow another one in it.
4. No set that could be active at once weighs more than the heaviest set, and its weight is exact.
5. A graph with a cycle, or with an edge to a node that isn't there, is refused, and any other graph
   that fits gets an answer. A plan is only refused when too few machines are available.
6. A plan's stated costs are exactly what its machines pay, and no allowed plan is cheaper. Its evidence
   passes the check in README.md, which no dearer plan can pass.
7. When I'm told that my current plan was kept, each machine has just the jobs that I gave it, in the
   order that I gave them. Otherwise I get just the plan that I'd have got without giving one.

## Other rules
- A plan takes seconds for a regular timetable, two shifts, a depot or many separate parts, even with
  uneven costs, start and end costs, and spare machines. Quadratic time on some unusual graphs is
  acceptable, so long as README.md names them.
- An edge from a node to itself is a cycle of one node. The cycle that's reported has no node twice, but
  needn't be the shortest.
- If both ends of an edge are missing, its start is the one that's named.
- A graph may have no nodes, and then every answer is empty.
- A negative number of machines is too few, even for no jobs, so it's refused and doesn't panic.
- A node whose weight is zero or less still orders the nodes around it.
- The search for the heaviest set has no stricter mode.

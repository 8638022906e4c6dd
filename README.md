# chains
This Stet package shares out jobs among as few machines as possible. You give it an acyclic graph in which
each node is a job, and an edge means that one job can follow another on the same machine. It returns a
chain of jobs for each machine, along with evidence that fewer machines won't do. If you give it costs, it
finds the cheapest plan, and it can keep your current plan unless a change saves money.

## Getting started
To see it work, run `stet run demo/main.stet` in this folder. The demo plans a day in a print shop.

To use it in your own project, run `stet add PATH/TO/chains you/chains` there. Each example on this page is
a whole program, which you can save as src/main.stet and start with `stet run src/main.stet`.

```stet
import you/chains { Dag }

fn main() {
  // 0 and 1 lead to 2, which leads to 3 and 4.
  dag = Dag.new(5, [(0, 2), (1, 2), (2, 3), (2, 4)])

  cover = dag.fewest_chains()
  Console.print("{cover.chains}")  // [[0, 2, 3], [1, 4]]
  Console.print("{cover.unordered}")  // [0, 1]

  strict = dag.fewest_paths()
  Console.print("{strict.paths}")  // [[0], [1, 2, 3], [4]]

  heaviest = dag.heaviest_unordered([3, 2, 6, 1, 7])
  Console.print("{heaviest.nodes} weigh {heaviest.weight}")  // [3, 4] weigh 8
}
```

`Dag.new(node_count, edges)` builds the graph. Nodes are numbered from 0, so keep their names in a list of
your own, and edges may repeat. It fails with `:too_large` above 2^29 nodes or edges, or else with
`:no_such_node(edge, node)` for the first edge to a missing node, or else with `:cycle(nodes)`. A negative
`node_count` panics.

`fewest_chains` works in the *ordinary mode*, where a machine may take one or more edges to its next job,
and pass jobs that other machines do. It returns the fewest `chains`, and just as many `unordered` nodes, of
which none reaches another. No chain can hold two of those, so each half shows that the other is best.

`fewest_paths` works in the *stricter mode*, where each job needs an edge to the next. It returns the fewest
`paths`, and a `bottleneck` that has some `nodes` and all their direct `predecessors`. Only one node can
follow each predecessor, so the rest have to start paths, and that's how many paths there are.

`heaviest_unordered(weights)` finds the heaviest set of jobs that could all be active at once. It returns
the unordered `nodes` with the greatest total `weight`, which is an i128. It takes any Int for each node,
and panics on a list of another size. A node whose weight isn't positive is never chosen.

Sets are in ascending order, and chains, paths and machines are in order of their first jobs. Where several
answers are equally good, the same input always gets the same one, though another version of the package
may choose differently.

## Finding the cheapest plan
```stet
import you/chains { Costs, Dag }

fn main() {
  dag = Dag.new(5, [(0, 2), (1, 2), (2, 3), (2, 4)])
  costs = Costs { edges: [1, 2, 4, 8], starts: [1, 2, 3, 3, 3], ends: [3, 3, 2, 1, 1] }

  plan = dag.cheapest_plan(costs)
  Console.print("{plan.machines}")  // [[0, 3], [1, 2, 4]]
  Console.print("{plan.route_after(0)}")  // [0, 2], the edges from job 0 to job 3
  Console.print("{plan.machine_costs} make {plan.total}")  // [7, 13] make 20

  strict = dag.cheapest_plan(costs, :strict, available: 4)
  Console.print("{strict.machines} cost {strict.total}")  // [[0, 2, 3], [1], [4]] cost 16
}
```

`Costs` has an Int for each edge, in the order that the edges were given. It may have `starts` and
`ends`, with an Int for each job, and either is zero if it's left out. Any cost may be zero or negative.
A list of the wrong length panics, even an empty one, and `costs.fits(dag)` tests for that.

Each machine pays the start cost of its first job, the end cost of its last, and every edge that it
travels in between, even if another machine pays for that edge too. It travels nowhere before its first
job or after its last. The mode is `:ordinary` unless you pass `:strict`.

Without `available`, the plan is the cheapest of those with the fewest machines. With it, the plan is the
cheapest with at most that many, and has the fewest machines among equally cheap ones. If that's too few,
the call fails with `TooFewMachines`, which has the number `needed`, and as its `evidence` either
`:unordered(nodes)` or `:bottleneck(bottleneck)`.

A plan lists each machine's jobs in `machines`, what each one pays in `machine_costs`, and the sum in
`total`. Those costs are i128s, which hold any total exactly. `route_after(job)` returns the edges from that
job to its machine's next, by their positions in your list, and there are none after a last job. It panics
unless `0 <= job < plan.job_count`. A route is only listed when you ask for it, because all of them together
can be far larger than the graph.

### Checking that no plan is cheaper
A plan's `prices` let you confirm for yourself that it's the cheapest. They have a `fee`, and two figures for
each job, in `arriving` and `leaving`, all of which are i128s. Let `allowed` be the number of machines that
you said were available, or else the number in the plan, and check these five things.

1. Each job is on one machine, there are at most `allowed` machines, each route leads to the next job,
   and the costs add up to `total`.
2. `fee` is at least 0.
3. Each edge costs at least `arriving[to] - leaving[from]`.
4. In the ordinary mode only, each job's `arriving` is at least its `leaving`.
5. A job's *share* is `min(arriving, start cost + fee) + min(-leaving, end cost)`. The sum of the shares,
   less `fee * allowed`, is exactly `total`.

Here's why that's enough. By 3 and 4, any route from job a to job b costs at least
`arriving[b] - leaving[a]`, so charge `arriving[b]` to b and `-leaving[a]` to a. Charge a machine's first
job its start cost and the fee, and its last job its end cost. Whatever the plan, each job is then
charged at least its share. So no plan costs less than the sum of the shares, less one fee for each
machine, and by 2 that's lowest with all `allowed` of them. Step 5 says that this plan costs just that,
which a dearer plan can't with any prices.

The first plan in the example above costs (1 + 1 + 4 + 1) + (2 + 2 + 8 + 1) = 20. It has 2 machines, and its fee is 6.

| Job | Start cost | End cost | `arriving` | `leaving` | Share |
|-|-|-|-|-|-|
| 0 | 1 | 3 | 7 | -1 | min(7, 7) + min(1, 3) = 8 |
| 1 | 2 | 3 | 8 | -2 | min(8, 8) + min(2, 3) = 10 |
| 2 | 3 | 2 | 0 | 0 | min(0, 9) + min(0, 2) = 0 |
| 3 | 3 | 1 | 4 | -1 | min(4, 9) + min(1, 1) = 5 |
| 4 | 3 | 1 | 8 | -1 | min(8, 9) + min(1, 1) = 9 |

The four edges have to cost at least 0 + 1, 0 + 2, 4 - 0 and 8 - 0, and they cost 1, 2, 4 and 8. No job's
`arriving` is below its `leaving`. The shares add up to 32, and 32 - 6 * 2 = 20.

The prices are only about cost. To confirm that fewer machines can't do the jobs at all, use the evidence
of `fewest_chains` or `fewest_paths`.

## Keeping your current plan
A small change to the input can give a quite different plan at the same cost. To avoid that in the stricter
mode, call `revised_plan` with your current plan, as each machine's jobs in order.

```stet
import you/chains { Costs, Dag }

fn main() {
  dag = Dag.new(4, [(0, 2), (0, 3), (1, 2), (1, 3)])
  current: List<List<Int>> = [[1, 3], [0, 2]]

  same = dag.revised_plan(Costs { edges: [1, 1, 1, 1] }, current)
  Console.print("{same.is_kept}: {same.plan.machines}")  // true: [[0, 2], [1, 3]]

  // The current plan would now cost 11, and this one costs 4.
  better = dag.revised_plan(Costs { edges: [1, 2, 2, 10] }, current, available: 2)
  Console.print("{better.is_kept}: {better.plan.machines}")  // false: [[0, 3], [1, 2]]
}
```

The machines may come in any order, and one with no jobs is ignored. Your plan is costed by this call's
costs. Between two jobs it takes the cheapest edge, and of equally cheap ones the earliest in your list.
It's kept, even over an equally cheap plan with fewer machines, unless one of these is so:
- The plan from `cheapest_plan(costs, :strict, available)` is cheaper.
- It's out of date: it leaves out a job, has one twice, names one that isn't in the graph, or has no edge
  from some job to the next. That's no error.
- **It has too many machines:** more than are `available`, or more than the fewest if you leave that out.
  It's then replaced even if the new plan costs more, so give `available` if you run spare machines.

In those cases you get just the plan that `cheapest_plan` gives. A kept plan has the same form, with its
machines in order of their first jobs, and prices that pass the check. Too few machines, and a list of
costs of the wrong length, are treated as they are by `cheapest_plan`.

## Speed
Memory grows in proportion to the graph, and nothing is recursive. On one core, `fewest_chains` and
`fewest_paths` took at most 10 seconds on the benchmark's graphs of a million nodes, in about 600 MB.
`heaviest_unordered` took 3 to 24 seconds on most of them.

`cheapest_plan` takes about a second or less for 80,000 jobs in a regular timetable, in two shifts or
through a depot, even with uneven costs and spare machines. It takes up to about 4 seconds for 800,000 jobs
in small separate groups, or for two shifts with 8 million edges. A timetable of 5,000 trips with 11 million
edges took 6 seconds and 1.5 GB. `revised_plan` takes little longer than `cheapest_plan`.

**No time is guaranteed, and some graphs take quadratic time,** so set a CPU limit if the graph comes from
someone else. That mostly happens when many machines have to go a long way, and the order of the edges can
matter. These shapes are known to be slow. Only the ordinary mode lets a machine pass jobs, so the
path, the timetable, the comb and the hourglass are only slow to plan in that mode.

| Call | Shape | Jobs | Seconds |
|-|-|-|-|
| `fewest_chains` | A long, narrow strip in which many machines go a long way | 80,000, and twice that | 2.5 and 10 |
| `heaviest_unordered` | A long, narrow strip whose weights fall and then rise | 60,000, and twice that | 31 and 117 |
| `heaviest_unordered` | Long chains with many edges between them, and random weights | 1,000,000 | 49 to 117 |
| `cheapest_plan` | A path or a regular timetable whose edges have negative costs, with a machine available for every job | 40,000 | 15 to 19 |
| `cheapest_plan` | That timetable, twice as long | 80,000 | 58 |
| `cheapest_plan` | A comb, which is a path that machines join all along its first half and leave all along its second | 40,000 | 14 |
| `cheapest_plan` | An hourglass, in which a third of the jobs lead through one long path to another third | 100,000 | 17 |
| `cheapest_plan` | The subsets of 17 things, where adding each costs twice as much as adding the one before | 131,072 | 15 |
| `cheapest_plan` | 4,000 separate days of 100 jobs, with 2 million edges, random costs and spare machines | 400,000 | 13 |

To time your own machine, run `stet build bench/plans.stet -o tmp/plans` and then `tmp/plans 20000`.
bench/main.stet times the calls that take no costs, and bench/worst.stet times the two strips.

## What's proved, and what's only tested
**These things are proved for every input:**
- `Dag.new`, `fewest_chains`, `fewest_paths`, `heaviest_unordered` and `route_after` always end and never
  panic, provided that `heaviest_unordered` gets one weight for each node, and `route_after` gets a job.
- `Dag.new` accepts a graph just when it has no fault, and keeps its nodes and edges as they were given. A
  refusal names a real fault, in the order given above.
- Every node is in exactly one chain, no chain is empty, each member reaches the next, and no cover has
  fewer chains. The same goes for the paths, where each member has an edge to the next.
- No member of the unordered set reaches another, the set has as many nodes as there are chains, and no
  such set is larger.
- The bottleneck's predecessors are just the nodes that have an edge to one of its nodes, and the number
  of paths is the number of its nodes less the number of those.
- No member of the heaviest set reaches another, each has a positive weight, and no unordered set weighs
  more. Its weight is the sum of theirs.
- Those sets, chains and paths are in the order given above.
- A plan is only refused when too few machines are available for any plan. The refusal gives the fewest
  that would do, and shows why by an unordered set, or in the stricter mode by a bottleneck.
- If a plan passes the check of its prices, then no allowed plan is cheaper, whoever made the prices.

**These rules are checked on every call of `cheapest_plan`.** Its search isn't proved, so it checks what the
search proposes, and panics if that's wrong. It's proved that any plan you get keeps these rules, but not
that you get a plan:
- Every job is on exactly one machine, and the machines are in order of their first jobs. Each route leads
  from its job to the next, by one edge in the stricter mode, and there's none after a last job.
- Each machine's cost, and the total, are exactly what's paid.
- It has no more machines than are available. If that's left out, no plan has fewer.
- No allowed plan is cheaper, or as cheap with fewer machines, and its prices pass the check.

`revised_plan` makes the same checks, and whenever it returns a plan, these things are proved too:
- If your plan was kept, the machines are just those of yours that have jobs, each with its jobs in your
  order. Each edge is the earliest of the cheapest between its two jobs.
- If it wasn't, the plan is the one from `cheapest_plan`, in every part.
- Your plan is kept whenever it's up to date, within the number of machines allowed, and no dearer.
- Either way, the total is that of `cheapest_plan`, and the plan keeps the four rules above, except that a
  kept plan may have more machines than an equally cheap one, up to the number available.

**These things are only tested:**
- The tests find that `cheapest_plan` and `revised_plan` end and return a plan when there are enough
  machines. A bug in their search would be a panic or a hang, though never a wrong plan.
- They check that the claims mean what the spec does, by comparing answers with exhaustive searches on small
  graphs, with another solver on larger ones, and with known answers on graphs of up to a million nodes.
  They have their own copy of the check of prices, and a model of when a current plan is kept.
- They hold large requests to time limits, and some plans to a memory limit. That would catch a change to
  quadratic time on those shapes, but not a slowdown of a few times. The figures under Speed were measured
  by hand, and no search has been run on a graph that's near the limit of 2^29.
- They check that the two limits are 2^29, that a wrong list or job panics, and the wording of a refusal.

The proofs say nothing of time or memory, and a call that runs out of memory gets no answer. They take the
claims of Stet's standard library and its graph package as given. Those are proved separately, apart from a
few that are only assumed.

Your own `claim never panics` can rely on these proofs, unless it covers a call of `cheapest_plan` or
`revised_plan`. Stet refuses the package's calls under `must not panic`, so use
`must only panic explicitly`, with that claim on the function that calls.

## Working on the package
Start at chains.stet, which says how the files fit together. `stet test` runs the tests, most of which are
in tests/, and `stet test --scripts` also runs the large requests in test/. `stet prove` proves the claims.
NOTES.md has the rules that every change must keep.

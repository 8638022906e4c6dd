# chains
A Stet package that covers an acyclic graph with the fewest chains, and finds the largest set of nodes
of which none reaches another. If an edge means that one job can follow another on the same machine,
the chains are a plan for the fewest machines, and the set shows why fewer won't do. Given costs, it
also finds the cheapest plan.

Add it with `stet add PATH/TO/chains you/chains`. Nodes are numbered from 0, so keep their names in a
list of your own.

```stet
import you/chains { Dag }

fn main() {
  // 0 and 1 lead to 2, which leads to 3 and 4.
  dag = Dag.new(5, [(0, 2), (1, 2), (2, 3), (2, 4)])

  cover = dag.fewest_chains()
  Console.print("{cover.chains}")  // [[0, 2, 3], [1, 4]]
  Console.print("{cover.unordered}")  // [0, 1]

  strict = dag.fewest_paths()
  Console.print("{strict.paths}")  // [[0], [1, 2, 3], [4]]

  heaviest = dag.heaviest_unordered([3, 2, 6, 1, 7])
  Console.print("{heaviest.nodes} weigh {heaviest.weight}")  // [3, 4] weigh 8
}
```

| Call | What it returns |
|-|-|
| `Dag.new(node_count, edges)` | The graph. Edges may repeat, and `node_count` is a Size, so passing a negative Int panics. It fails with `:no_such_node(edge, node)`, with `:cycle(nodes)`, or with `:too_large` above 2^29 nodes or edges. |
| `dag.fewest_chains()` | The fewest `chains` in which each member reaches the next by one or more edges, and as many `unordered` nodes. No chain can hold two of those, so each half shows that the other is best. |
| `dag.fewest_paths()` | The stricter mode: the fewest `paths` in which each member has an edge to the next. Its `bottleneck` has some `nodes` and all their direct `predecessors`. Only one node can follow each predecessor, so the rest have to start paths, and that's how many paths there are. |
| `dag.heaviest_unordered(weights)` | The unordered `nodes` with the greatest total `weight`, which is an i128. It takes one Int for each node, and panics on a list of another size. A node whose weight isn't positive is never chosen. |
| `dag.cheapest_plan(costs, mode, available)` | The cheapest plan, in either mode, with the fewest machines or with at most those available. See below. |
| `dag.revised_plan(costs, current, available)` | The cheapest `plan` in the stricter mode, which is your current one unless a change saves money, and whether that `is_kept`. See below. |

Sets are in ascending order, and chains and paths are in order of their first nodes. Where several
answers are equally good, the same input always gets the same one, though another version of the
package may choose differently. demo/main.stet is a longer example, with named jobs.

## The cheapest plan
```stet
import you/chains { Costs, Dag }

fn main() {
  dag = Dag.new(5, [(0, 2), (1, 2), (2, 3), (2, 4)])
  costs = Costs { edges: [1, 2, 4, 8], starts: [1, 2, 3, 3, 3], ends: [3, 3, 2, 1, 1] }

  plan = dag.cheapest_plan(costs)
  Console.print("{plan.machines}")  // [[0, 3], [1, 2, 4]]
  Console.print("{plan.route_after(0)}")  // [0, 2], the edges from job 0 to job 3
  Console.print("{plan.machine_costs} make {plan.total}")  // [7, 13] make 20

  strict = dag.cheapest_plan(costs, :strict, available: 4)
  Console.print("{strict.machines} cost {strict.total}")  // [[0, 2, 3], [1], [4]] cost 16
}
```

`Costs` has an Int for each edge, in the order that the edges were given. It may have `starts` and
`ends`, with an Int for each job, and either is zero if it's left out. Any cost may be zero or negative.
A list of the wrong length panics, even an empty one, and `costs.fits(dag)` tests for that.

Each machine pays the start cost of its first job, the end cost of its last, and every edge that it
travels in between, even if another machine pays for that edge too. It travels nowhere before its first
job or after its last. In the `:ordinary` mode, which is the default, it takes one or more edges to its
next job, and may pass jobs that other machines do. In the `:strict` mode it takes one.

Without `available`, the plan is the cheapest of those with the fewest machines. With it, the plan is the
cheapest with at most that many, and has the fewest machines among equally cheap ones. If that's too few,
the call fails with `TooFewMachines`, which has the number `needed`, and as its `evidence` either
`:unordered(nodes)` or `:bottleneck(bottleneck)`.

| In a plan | What it is |
|-|-|
| `machines` | Each machine's jobs, in order of their first jobs. |
| `route_after(job)` | The edges from that job to its machine's next, by their positions in your list. There are none after a last job. It panics unless `0 <= job < plan.job_count`. |
| `machine_costs`, `total` | What each machine pays, and the sum. They're i128s, which hold any total exactly. |
| `prices` | The evidence: a `fee`, and two figures for each job, in `arriving` and `leaving`. These are i128s too. |

A route is only listed when you ask for it, because all of them together can be far larger than the
graph. 20,000 jobs can send 6,666 machines down the same 6,665 edges.

### Checking that no plan is cheaper
Let `allowed` be the number of machines that you said were available, or else the number in the plan.

1. Each job is on one machine, there are at most `allowed` machines, each route leads to the next job,
   and the costs add up to `total`.
2. `fee` is at least 0.
3. Each edge costs at least `arriving[to] - leaving[from]`.
4. In the ordinary mode only, each job's `arriving` is at least its `leaving`.
5. A job's *share* is `min(arriving, start cost + fee) + min(-leaving, end cost)`. The sum of the shares,
   less `fee * allowed`, is exactly `total`.

Here's why that's enough. By 3 and 4, any route from job a to job b costs at least
`arriving[b] - leaving[a]`, so charge `arriving[b]` to b and `-leaving[a]` to a. Charge a machine's first
job its start cost and the fee, and its last job its end cost. Whatever the plan, each job is then
charged at least its share. So no plan costs less than the sum of the shares, less one fee for each
machine, and by 2 that's lowest with all `allowed` of them. Step 5 says that this plan costs just that,
which a dearer plan can't with any prices.

The first plan above costs (1 + 1 + 4 + 1) + (2 + 2 + 8 + 1) = 20. It has 2 machines, and its fee is 6.

| Job | Start cost | End cost | `arriving` | `leaving` | Share |
|-|-|-|-|-|-|
| 0 | 1 | 3 | 7 | -1 | min(7, 7) + min(1, 3) = 8 |
| 1 | 2 | 3 | 8 | -2 | min(8, 8) + min(2, 3) = 10 |
| 2 | 3 | 2 | 0 | 0 | min(0, 9) + min(0, 2) = 0 |
| 3 | 3 | 1 | 4 | -1 | min(4, 9) + min(1, 1) = 5 |
| 4 | 3 | 1 | 8 | -1 | min(8, 9) + min(1, 1) = 9 |

The four edges have to cost at least 0 + 1, 0 + 2, 4 - 0 and 8 - 0, and they cost 1, 2, 4 and 8. No job's
`arriving` is below its `leaving`. The shares add up to 32, and 32 - 6 * 2 = 20.

The prices are only about cost. To confirm that fewer machines can't do the jobs at all, use the evidence
of `fewest_chains` or `fewest_paths`.

## Keeping your current plan
A small change to the input can give a quite different plan at the same cost. To avoid that in the stricter
mode, call `revised_plan` with your current plan, as each machine's jobs in order.

```stet
import you/chains { Costs, Dag }

fn main() {
  dag = Dag.new(4, [(0, 2), (0, 3), (1, 2), (1, 3)])
  current: List<List<Int>> = [[1, 3], [0, 2]]

  same = dag.revised_plan(Costs { edges: [1, 1, 1, 1] }, current)
  Console.print("{same.is_kept}: {same.plan.machines}")  // true: [[0, 2], [1, 3]]

  // The current plan would now cost 11, and this one costs 4.
  better = dag.revised_plan(Costs { edges: [1, 2, 2, 10] }, current, available: 2)
  Console.print("{better.is_kept}: {better.plan.machines}")  // false: [[0, 3], [1, 2]]
}
```

The machines may come in any order, and one with no jobs is ignored. Your plan is costed by this call's
costs. Between two jobs it takes the cheapest edge, and of equally cheap ones the earliest in your list.
It's kept, even over an equally cheap plan with fewer machines, unless one of these is so:
- The plan from `cheapest_plan(costs, :strict, available)` is cheaper.
- It's out of date: it leaves out a job, has one twice, names one that isn't in the graph, or has no edge
  from some job to the next. That's no error.
- **It has too many machines:** more than are `available`, or more than the fewest if you leave that out.
  It's then replaced even if the new plan costs more, so give `available` if you run spare machines.

In those cases you get just the plan that `cheapest_plan` gives. A kept plan has the same form, with its
machines in order of their first jobs, and prices that pass the check. Too few machines, and a list of
costs of the wrong length, are treated as they are by `cheapest_plan`.

## Speed
All the searches are flow problems on the graph's own edges. The transitive closure is never built,
so memory is linear, and nothing is recursive. On bench/main.stet's twelve shapes, with a million
nodes and up to three million edges, one core took these times, in about 600 MB:

| Call | Seconds |
|-|-|
| `Dag.new` | 0.1 to 0.4 |
| `fewest_chains` | 0.6 to 10 |
| `fewest_paths` | 0.4 to 5 |
| `heaviest_unordered`, with random weights | 3 to 24, but 49 and 117 for long chains with many edges between them |

**Some graphs take quadratic time, with or without weights,** so set a CPU limit if the graph comes from
someone else. The ones that are known are long, narrow strips in which many machines have to go a long
way, and the order of the edges matters. bench/worst.stet has the slowest found for two of the calls:

| Call | Nodes | Seconds | With twice the nodes |
|-|-|-|-|
| `fewest_chains` | 80,000 | 2.5 | 10 |
| `heaviest_unordered`, with weights that fall and then rise | 60,000 | 31 | 117 |

`cheapest_plan` took these times on one core. The first figure is with equal costs and the fewest machines.
The second is the slowest of those with random costs up to 1,000, start and end costs, or spare machines.

| Graph | Seconds | At worst |
|-|-|-|
| A regular timetable of 80,000 jobs, each of which leads to the next 5 | 0.1 | 1.1 |
| 20,000 jobs, each of which leads to the next 50, or to those 20 to 39 further on | 0.1 | 1.1 |
| Two shifts of 40,000 jobs, with 5 edges from each early job | 0.1 | 0.6 |
| Two shifts of 4,000 jobs, with 8 million edges | 1 | 4 |
| A depot, with 40,000 jobs before it and 40,000 after | 0.1 | 0.5 |
| 800,000 jobs, in separate groups of four or rounds of ten | 0.7 | 4.4 |
| A million jobs with no edges | 0.3 | 0.7 |
| 4,000 separate days of 100 jobs, with 2 million edges | 0.4 | 13 |

bench/plans.stet tries more shapes, with costs that are positive, negative, zero and huge, and with the
fewest machines and spare ones.

| Graph | Seconds, in the ordinary mode | In the stricter mode |
|-|-|-|
| A timetable of 1,000 trips, with 451,700 edges | 0.2 | 0.2 |
| 20,000 jobs with about 100,000 edges, in seven irregular shapes, with positive costs | 0.1 to 0.6 | 0.1 to 0.3 |
| The same, with the other costs | up to 3 | up to 0.4 |
| 20,000 jobs in a path, a grid, a comb or a regular timetable | up to 6 | up to 0.1 |
| 20,000 jobs in two shifts, through a depot or in rounds of ten | up to 0.1 | up to 0.1 |

That whole benchmark ran in 85 MB. A timetable of 5,000 trips with 11 million edges took 6 s and 1.5 GB,
and a random graph of 200,000 jobs with a million edges took 9 s and 240 MB.

**Its time isn't guaranteed, and is about quadratic when many machines go a long way,** which they can only
do by passing jobs, in the ordinary mode. These shapes are known to be slow, and the last one in either mode:

| Shape | Jobs | Seconds |
|-|-|-|
| A path or a regular timetable whose edges have negative costs, with a machine available for every job | 40,000 | 15 to 19 |
| That timetable, twice as long | 80,000 | 58 |
| A comb, which is a path that machines join all along its first half and leave all along its second | 40,000 | 14 |
| An hourglass, in which a third of the jobs lead through one long path to another third | 100,000 | 17 |
| The subsets of 17 things, where adding each costs twice as much as adding the one before | 131,072 | 15 |

`revised_plan` calls `cheapest_plan`, and then sorts your machines and makes one pass over the edges. That
takes little time beside finding the plan.

## What's proved
These hold for every input.

**`Dag.new`, `fewest_chains`, `fewest_paths`, `heaviest_unordered` and `route_after` always end, and never
panic,** provided that `heaviest_unordered` gets one weight for each node, and `route_after` gets a job.

`Dag.new` accepts a graph just when it has no fault, and then the Dag has just the nodes and edges that
it was given. A refusal names a real fault: the graph's size, or else its first edge to a missing node,
or else a cycle.

For `fewest_chains`, `fewest_paths` and `heaviest_unordered`:
- Every node is in exactly one chain, no chain is empty, and each member reaches the next. The same
  goes for the paths, where each member has an edge to the next.
- No member of the unordered set reaches another, and the set has as many nodes as there are chains.
- No cover has fewer chains, no unordered set is larger, and no cover by direct edges has fewer paths.
- The bottleneck's predecessors are just the nodes that have an edge to one of its nodes, and the number
  of paths is the number of its nodes less the number of those.
- No member of the heaviest set reaches another, its weight is the sum of theirs, and no unordered
  set weighs more. Every member's weight is positive.
- Sets are in ascending order, and chains and paths are in order of their first nodes.

For `cheapest_plan` and `revised_plan`:
- A request is only refused when too few machines are available for any plan. The refusal gives the fewest
  that would do, and shows why by an unordered set, or in the stricter mode by a bottleneck.
- If a plan passes the check under "Checking that no plan is cheaper", then no allowed plan is cheaper,
  whoever made the prices.

**`cheapest_plan` checks the next four rules on every call,** and panics if its solver has broken one. So
it's proved that any plan you get keeps them, but not that you get a plan:
- Every job is on exactly one machine, and the machines are in order of their first jobs. Each route leads
  from its job to the next, by one edge in the stricter mode, and there's none after a last job.
- Each machine's cost, and the total, are exactly what's paid.
- It has no more machines than are available. If that's left out, no plan has fewer.
- No allowed plan is cheaper, or as cheap with fewer machines, and its prices pass the check.

`revised_plan` makes the same checks. Whenever it returns a plan:
- If your plan was kept, the machines are just those of yours that have jobs, each with its jobs in your
  order. Each edge is the earliest of the cheapest between its two jobs.
- If it wasn't, the plan is the one from `cheapest_plan`, in every part.
- Your plan is kept whenever it's up to date, within the number of machines allowed, and no dearer.
- Either way, the total is that of `cheapest_plan`, and the plan keeps the four rules above, except that a
  kept plan may have more machines than an equally cheap one, up to the number available.

## Where the proofs stop
- They don't say how long a call takes, or how much memory it needs. A call that runs out of memory
  gets no answer, and one that's proved to end may still be very slow (see Speed).
- They take the claims of Stet's standard library and its graph package as given. Those are proved
  separately, apart from a few that are only assumed, such as that a sort only asks for the keys of
  the items that it was given.
- A caller's `claim never panics` can rely on them, but Stet refuses these calls under the caller's
  `must not panic`. Use `must only panic explicitly` there, with that claim on the function that calls.
  That claim can't cover a call of `cheapest_plan` or `revised_plan`.

## What's only tested
- **That `cheapest_plan` and `revised_plan` end, and return a plan** when there are enough machines, even
  for a current plan that's out of date. Their solver isn't proved, so a bug there would be a panic or a
  hang, though never a wrong plan.
- **Speed.** The scripts in test/ run graphs of up to a million nodes, with their nodes and edges in
  regular and in random orders, and with equal and unequal weights. They're there to catch a change to
  quadratic time on those shapes, and wouldn't notice a slowdown of a few times. Plans are run on 1,000
  trips and on 20,000 jobs, within 90 s and 150 MB each. Regular timetables, two shifts, a depot and
  separate parts are run on up to a million jobs within 10 s each, and with drawn costs and spare machines
  within 30 s. A revision may take a second more than three times as long as the plan alone. Other memory,
  and the times under Speed, were measured by hand.
  No search has been run on a graph that's near the limit of 2^29.
- **That the claims mean what the spec does.** The answers are compared with exhaustive searches on all
  graphs of up to five nodes (four with weights) and on random ones, with another solver on weighted
  graphs of up to 120 nodes, and with known answers on the large graphs. Plans are compared with
  exhaustive searches on up to nine jobs, for every number of machines, and with another solver on the
  timetable. The tests have their own copy of the check above. Revisions are compared with a model, for
  every possible current plan on drawn graphs of up to seven jobs, and for damaged copies of those.
- That the two limits are 2^29, and the wording of a refusal.

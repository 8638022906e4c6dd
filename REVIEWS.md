# Reviews

## 2027-01-07, of commit c79dc3d
I found no wrong answer and no panic, and one bug in speed.

### Bug: `cheapest_plan` takes minutes when each job can be followed by any of the next few
**Input.** There are `n` jobs, and an edge from `job` to `job + step` for each step in a range, wherever that
job exists. The edges are listed by job and then by step, and each costs 1. There are no start or end costs,
and no number of machines is given. The call is `dag.cheapest_plan(costs, :strict)`, in an optimized build
on an idle machine.

| Jobs | Steps | Edges | Machines in the answer | Seconds |
|-|-|-|-|-|
| 10,000 | 1 to 5 | 49,985 | 1 | 2 |
| 20,000 | 1 to 5 | 99,985 | 1 | 11 |
| 40,000 | 1 to 5 | 199,985 | 1 | 54 |
| 80,000 | 1 to 5 | 399,985 | 1 | **281** |
| 20,000 | 1 to 50 | 998,725 | 1 | **73** |
| 20,000 | 20 to 39 | 399,410 | 20 | 35 |

**The right answer** is the one that it gave, but in seconds. With steps from 1 there's only one allowed plan,
in which one machine does every job in order. For 80,000 jobs, `fewest_paths` finds it in 0.04 s. If each
edge costs its step instead, `cheapest_plan` returns that same plan and total in 1.7 s, or in 0.9 s for the
row that took 73.

**What it did.** Twice the jobs took five times as long, which is worse than quadratic. Random edge costs were
about as slow, with or without a large start cost. At 20,000 jobs the ordinary mode took 12 s, and so did
`revised_plan` when it was given the only plan as the current one.

**Why it counts.** NOTES.md accepts quadratic time on unusual graphs, if README.md says so. But this is the
shape of a regular timetable with a limit on waiting. README.md does say that no time is guaranteed, but
the slow case that it names is many machines that go a long way, and this has one. It gives 0.2 to 4 s for
20,000 jobs and 100,000 edges with positive costs. The sizes that the owner named still take under a minute.

### For the owner to decide
- **A current plan with a spare machine is replaced by a dearer one,** unless `available` is given. With
  0→2 (0), 0→3 (100) and 1→2 (100), the current plan [0, 2], [1], [3] costs 0. `revised_plan` returns
  [0, 3], [1, 2], which costs 200, and `is_kept` is false. With `available: 3` it's kept. The ticket says to
  keep a plan unless the other is cheaper, while rule 9 asks for the fewest machines. The answer doesn't say
  why a plan was replaced, so a caller could reissue a roster in the belief that it saves money. README.md
  warns of this, and it's the open question in NOTES.md.

### What I tried
- 756,000 calls on 18,000 drawn graphs of up to 40 jobs, against a solver of my own, with no difference. They
  covered `fewest_chains`, `fewest_paths`, `revised_plan` and both modes of `cheapest_plan`, whose routes,
  costs and prices I checked too. There were repeated edges, ties, and costs and numbers of machines at both
  ends of Int. Current plans were shuffled, padded with empty machines, or out of date in each way.
- The gap that README.md names, that a plan might panic or hang: none did there, or on 14 shapes of 20,000
  jobs with six kinds of costs and three limits on machines, or on complete graphs of up to 3,000 jobs.
- The three calls that take no costs, on regular graphs of a million nodes. Each took under 10 s.
- From another project, after `stet add`: README.md's three examples, refusals of cycles, missing nodes and
  too many nodes, and a caller's `claim never panics`. All were as documented.

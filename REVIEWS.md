# Reviews

## 2027-01-07, second review, of commit 9f8169a
I found no wrong answer and no panic, and two more shapes on which `cheapest_plan` is slow. Both are only slow
beyond the sizes that the owner named. The code hasn't changed since the review below, so its bug is still open.

In both, there are no start or end costs, and no number of machines is given. The times are for an optimized
build on an idle machine. NOTES.md accepts quadratic time on unusual graphs if README.md says so, but these are
worse than quadratic. README.md guarantees no time, but the slow case that it names is many machines that go a
long way, and here no machine travels more than two edges.

### Bug 1: `cheapest_plan` takes minutes when many machines pass through one job
**Input.** There are `2 * h + 1` jobs. Each job below `h` has an edge to job `h`, and job `h` has an edge to each
job above it, listed in that order. Each edge costs 1. That's how a caller would say that any early job can be
followed by any late one, as at a depot or a change of shift, without listing every pair. The call is
`dag.cheapest_plan(costs)`, in the ordinary mode.

| `h` | Jobs | Edges | Seconds |
|-|-|-|-|
| 10,000 | 20,001 | 20,000 | 1.7 |
| 20,000 | 40,001 | 40,000 | 9 |
| 40,000 | 80,001 | 80,000 | 52 |
| 80,000 | 160,001 | 160,000 | **312** |

**The right answer** is the one that it gave, `h` machines and a total of `2 * h`, but in seconds. Every plan with
`h` machines travels each edge once, so they all cost the same. `fewest_chains` covers the largest in 0.02 s.

**What it did.** Twice the jobs took five to six times as long. At `h` = 40,000, random edge costs took 68 s, and
a start cost of 1,000 with a machine available for every job took 53 s. The stricter mode took 0.2 s. Stages in a
row, with one job between each and the next, were about as slow at 80,000 jobs.

### Bug 2: `cheapest_plan` takes minutes to pair two shifts when the costs are equal
**Input.** There are `2 * k` jobs. Each job `a` below `k` has an edge to `k + a + step`, for each step from 0 to 4
where that job exists. The edges are listed by job and then by step, and each costs 1. The call is
`dag.cheapest_plan(costs, :strict)`.

| `k` | Jobs | Edges | Seconds |
|-|-|-|-|
| 10,000 | 20,000 | 49,990 | 2.7 |
| 20,000 | 40,000 | 99,990 | 12 |
| 40,000 | 80,000 | 199,990 | 58 |
| 80,000 | 160,000 | 399,990 | **435** |

**The right answer** is the one that it gave, `k` machines and a total of `k`, but in seconds. The only allowed
plan pairs each `a` with `k + a`. `fewest_paths` finds it for the largest in 0.01 s, and `cheapest_plan` takes 5 s
if each edge costs its step instead.

**What it did.** Twice the jobs took four to seven times as long. At `k` = 40,000 the ordinary mode took 70 s.
This resembles the bug in the review below, but has many machines with two jobs each, so try a cure on both.

### For the owner to decide
- **Parts that have nothing to do with each other are far slower to plan together.** In the stricter mode, with
  separate paths of ten jobs whose edges cost 1, 1,000 jobs took under a millisecond, 200,000 took 8 s and
  800,000 took 81 s. A million jobs with no edges took 40 s. README.md says that the time grows faster than the
  graph, so I don't count it, but it doesn't tell a caller to plan separate depots or days in separate calls.

### What I tried
The review below compared small answers at length, so I tried large graphs of the kinds that it and bench/ leave
out, from another project.
- The three calls that take no costs, on 200,000 nodes: timelines with rush hours, stages between milestones,
  trees, stars with repeated edges, hubs with very uneven weights, and histories with merges. Each took under
  3 s, and four that I tried with a million nodes took under 12 s. The heaviest weights of the timelines and
  the stages matched answers worked out without flows.
- The same calls on 300 drawn strips of 100,000 nodes, with sloping, saw-toothed and widely spread weights, and
  edges in three orders. The slowest took 4 s.
- Plans in both modes, at the owner's sizes: timetables over many days with a fixed cost for each bus, timelines,
  stages, trees, dense graphs with convex and concave costs, and 300 drawn strips with patterned costs. None
  panicked, and the slowest took 9 s.
- Two shifts of 4,000 jobs, where each early job has an edge to its own late one and all after it, which is 8
  million edges. With no costs, the stricter plan took 53 s. `fewest_paths` took 0.3 s, or 8 s with the edges
  listed in reverse.
- `stet prove deps` passes in the other project, though `stet add` leaves out proofs/found. `stet release` passes
  on a fresh clone.

## 2027-01-07, of commit c79dc3d
I found no wrong answer and no panic, and one bug in speed.

### Bug: `cheapest_plan` takes minutes when each job can be followed by any of the next few
**Input.** There are `n` jobs, and an edge from `job` to `job + step` for each step in a range, wherever that
job exists. The edges are listed by job and then by step, and each costs 1. There are no start or end costs,
and no number of machines is given. The call is `dag.cheapest_plan(costs, :strict)`, in an optimized build
on an idle machine.

| Jobs | Steps | Edges | Machines in the answer | Seconds |
|-|-|-|-|-|
| 10,000 | 1 to 5 | 49,985 | 1 | 2 |
| 20,000 | 1 to 5 | 99,985 | 1 | 11 |
| 40,000 | 1 to 5 | 199,985 | 1 | 54 |
| 80,000 | 1 to 5 | 399,985 | 1 | **281** |
| 20,000 | 1 to 50 | 998,725 | 1 | **73** |
| 20,000 | 20 to 39 | 399,410 | 20 | 35 |

**The right answer** is the one that it gave, but in seconds. With steps from 1 there's only one allowed plan,
in which one machine does every job in order. For 80,000 jobs, `fewest_paths` finds it in 0.04 s. If each
edge costs its step instead, `cheapest_plan` returns that same plan and total in 1.7 s, or in 0.9 s for the
row that took 73.

**What it did.** Twice the jobs took five times as long, which is worse than quadratic. Random edge costs were
about as slow, with or without a large start cost. At 20,000 jobs the ordinary mode took 12 s, and so did
`revised_plan` when it was given the only plan as the current one.

**Why it counts.** NOTES.md accepts quadratic time on unusual graphs, if README.md says so. But this is the
shape of a regular timetable with a limit on waiting. README.md does say that no time is guaranteed, but
the slow case that it names is many machines that go a long way, and this has one. It gives 0.2 to 4 s for
20,000 jobs and 100,000 edges with positive costs. The sizes that the owner named still take under a minute.

### For the owner to decide
- **A current plan with a spare machine is replaced by a dearer one,** unless `available` is given. With
  0→2 (0), 0→3 (100) and 1→2 (100), the current plan [0, 2], [1], [3] costs 0. `revised_plan` returns
  [0, 3], [1, 2], which costs 200, and `is_kept` is false. With `available: 3` it's kept. The ticket says to
  keep a plan unless the other is cheaper, while rule 9 asks for the fewest machines. The answer doesn't say
  why a plan was replaced, so a caller could reissue a roster in the belief that it saves money. README.md
  warns of this, and it's the open question in NOTES.md.

### What I tried
- 756,000 calls on 18,000 drawn graphs of up to 40 jobs, against a solver of my own, with no difference. They
  covered `fewest_chains`, `fewest_paths`, `revised_plan` and both modes of `cheapest_plan`, whose routes,
  costs and prices I checked too. There were repeated edges, ties, and costs and numbers of machines at both
  ends of Int. Current plans were shuffled, padded with empty machines, or out of date in each way.
- The gap that README.md names, that a plan might panic or hang: none did there, or on 14 shapes of 20,000
  jobs with six kinds of costs and three limits on machines, or on complete graphs of up to 3,000 jobs.
- The three calls that take no costs, on regular graphs of a million nodes. Each took under 10 s.
- From another project, after `stet add`: README.md's three examples, refusals of cycles, missing nodes and
  too many nodes, and a caller's `claim never panics`. All were as documented.

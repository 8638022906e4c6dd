// Runs revised_plan on large graphs, and compares its time with that of cheapest_plan.

import chains { Costs, Dag }
import ../bench/buses
import ../bench/requests { random_costs }
import ../bench/shapes { Shape }
import ./support/checks { Limits }

// Planning again after an edge that no machine used has gone must leave the roster as it was.
fn check_kept(name: Str, shape: Shape, costs: Costs) {
  first = Dag.new(shape.node_count, shape.edges).cheapest_plan(costs, :strict)
  used = Set.of(List.filled_by(first.job_count, job => first.route_after(job)).join([]))
  var edges = shape.edges, fewer = costs, unused = 0
  while used.has(unused) { unused += 1 }
  _ = edges.remove(unused)
  _ = fewer.edges.remove(unused)

  dag = Dag.new(shape.node_count, edges)
  start = Clock.monotonic()
  _ = dag.cheapest_plan(fewer, :strict)
  usual_time = Clock.monotonic() - start

  // This is loose enough for a busy machine, but not for a search of the edges at every job.
  limits = Limits { time: usual_time * 3 + 1s }
  current = first.machines.reversed()
  revision = limits.run(name, () => dag.revised_plan(fewer, current))
  if not revision.is_kept { panic("{name}: the plan wasn't kept") }
  if revision.plan.machines != first.machines or revision.plan.total != first.total {
    panic("{name}: the plan changed")
  }
}

fn main() {
  for trips in [300, 1000] {
    (shape, costs) = buses.timetable(trips)
    check_kept("{trips} trips", shape, costs)
  }

  band = shapes.band(20_000, 20_000, 5)
  check_kept("random", band, random_costs(band, 0, 1000))

  // One machine does every job here, and each edge is there twice.
  path = shapes.path(20_000)
  doubled = Shape { ..path, edges: path.edges + path.edges }
  check_kept("path", doubled, random_costs(doubled, 0, 1000))

  // Here nearly every job has a machine to itself.
  sparse = Shape { node_count: 200_000, edges: [(0, 1), (0, 2)] }
  check_kept("sparse", sparse, random_costs(sparse, 0, 1000))
}

// Runs cheapest_plan on 1,000 trips and on 20,000 jobs, with limits on its time and its memory.

import chains { Costs, Dag, Mode }
import graph
import ../bench/buses
import ../bench/requests { fewest_machines, random_costs }
import ../bench/shapes { Shape }
import ./support/checks { Limits, check_totals }

const size = 20_000

// The slowest of these takes a few seconds, and most take less than one. A table of every two jobs
// wouldn't fit in this memory, and nor would a list of every route.
const limits = Limits { time: 90s, memory: 150_000_000 }

// The stricter mode's fewest machines and least total, according to the graph package's solver.
// Each edge that's taken saves a machine, along with an end cost and a start cost.
fn by_matching(shape: Shape, costs: Costs) -> (Int, i128) {
  (jobs, starts, ends) = (shape.node_count, costs.starts else [], costs.ends else [])
  (source, sink) = (2 * jobs, 2 * jobs + 1)

  // That solver takes no negative costs, so this is added to each edge.
  offset = 1_000_000
  var edges = List<(Int, Int)>(), changes = List<u32>()
  for edge, (from, to) in shape.edges {
    edges.push((from, jobs + to))
    changes.push(u32(offset + costs.edges[edge] - ends[from] - starts[to]))
  }

  for job in 0..jobs { edges.extend([(source, job), (jobs + job, sink)]) }
  changes.grow_to(edges.size, 0)
  network = graph.Network.from_edges(sink + 1, edges) else panic("a small network")
  flow = network.min_cost_flow(source, sink, edges.map(_ => u32(1)), changes, jobs)
  (jobs - flow.total, starts.sum() + ends.sum() + flow.cost(changes) - offset * flow.total)
}

fn check_timetable() {
  (shape, costs) = buses.timetable(1000)
  if shape.edges.size < 450_000 { panic("the timetable is too small") }
  (machines, total) = by_matching(shape, costs)
  strict = limits.plan("strict timetable", shape, costs, :strict)
  check_totals("strict timetable", strict, machines, total)

  // A bus that can pass a trip could also have gone straight on, so passing saves no buses.
  plan = limits.plan("timetable", shape, costs, :ordinary)
  if plan.machines.size != machines or plan.total > total { panic("timetable: the wrong plan") }
}

// Every machine has to go from a source, through the whole neck, to a sink.
fn check_hourglass() {
  shape = shapes.hourglass(size, 1)
  (third, most) = (size / 3, Int.max_value())
  plan = limits.plan("hourglass", shape, Costs { edges: shape.edges.map(_ => most) }, :ordinary)
  check_totals("hourglass", plan, third, i128(most) * third * (third + 1))
  for jobs in plan.machines {
    if jobs.sum(job => plan.route_after(job).size) != third + 1 { panic("hourglass: wrong route") }
  }
}

// Each edge pays its machine 1, so it's best for one to go from each job in the first half of the
// path to one in the second.
fn check_paying_path() {
  shape = shapes.path(size)
  costs = Costs { edges: shape.edges.map(_ => -1) }
  plan = limits.plan("paying path", shape, costs, :ordinary, size)
  check_totals("paying path", plan, size / 2, -(size / 2) * (size / 2))
}

// These have 100,000 edges. With no costs every plan ties, so spare machines have to stay idle.
fn check_random(name: Str, shape: Shape) {
  scrambled = shape.scrambled(shape.random_labels())
  dag = Dag.new(scrambled.node_count, scrambled.edges)
  for mode in Mode.all {
    fewest = fewest_machines(dag, mode)
    free = limits.plan(name, scrambled, random_costs(scrambled, 0, 0), mode, size)
    check_totals("free {name}", free, fewest, 0)

    plan = limits.plan(name, scrambled, random_costs(scrambled, -100, 1000), mode)
    if plan.machines.size != fewest { panic("{name}: the wrong number of machines") }
  }
}

fn main() {
  check_timetable()
  check_hourglass()
  check_paying_path()
  check_random("random", shapes.band(size, size, 5))
  check_random("narrow band", shapes.band(size, 20, 5))
}

// Plans regular timetables, two shifts, a depot and separate parts, all with known answers.

import chains { Costs, Dag, Mode }
import ../bench/shapes { Shape }
import ./support/checks { Limits, check_machines, check_totals }

// The owner's limit for each request. The slowest takes about a second.
const limits = Limits { time: 10s }

// Each edge costs 1.
fn even_costs(shape: Shape) -> Costs { Costs { edges: shape.edges.map(_ => 1) } }

fn with_start_costs(shape: Shape) -> Costs {
  Costs { ..even_costs(shape), starts: List.filled(shape.node_count, 1000) }
}

// The plan in which the machines take the jobs in turn.
fn in_turn(job_count: Size, machine_count: Size) -> List<List<Int>> {
  List.filled_by(machine_count, first => {
    List.filled_by(job_count / machine_count, turn => first + turn * machine_count)
  })
}

fn check_short_waits() {
  (name, shape, machines) = ("steps 1 to 5", shapes.steps(80_000, 1, 5), in_turn(80_000, 1))
  costs = even_costs(shape)
  for mode in Mode.all {
    plan = limits.plan(name, shape, costs, mode)
    check_machines(name, plan, machines, 79_999)
  }

  spare = limits.plan(name, shape, with_start_costs(shape), :strict, 80_000)
  check_machines(name, spare, machines, 80_999)

  dag = Dag.new(shape.node_count, shape.edges)
  revision = limits.run(name, () => dag.revised_plan(costs, machines))
  check_machines(name, revision.plan, machines, 79_999)
  if not revision.is_kept { panic("{name}: the plan wasn't kept") }
}

// Each edge pays its machine 1, so spare machines would all go a long way. But there are none.
fn check_paying_edges() {
  (name, shape) = ("paying edges", shapes.steps(80_000, 1, 5))
  costs = Costs { edges: shape.edges.map(_ => -1) }
  plan = limits.plan(name, shape, costs, :ordinary)
  check_machines(name, plan, in_turn(80_000, 1), -79_999)
}

fn check_long_waits() {
  (name, shape) = ("steps 1 to 50", shapes.steps(20_000, 1, 50))
  plan = limits.plan(name, shape, even_costs(shape), :strict)
  check_machines(name, plan, in_turn(20_000, 1), 19_999)
}

fn check_long_jobs() {
  (name, shape) = ("steps 20 to 39", shapes.steps(20_000, 20, 39))
  costs = Costs { edges: shape.edges.map(((from, to)) => from * to % 97) }
  plan = limits.plan(name, shape, costs, :strict)
  check_machines(name, plan, in_turn(20_000, 20), 998_961)
}

fn check_two_shifts() {
  (name, shape) = ("two shifts", shapes.two_shifts(80_000, 5))
  for mode in Mode.all {
    plan = limits.plan(name, shape, even_costs(shape), mode)
    check_machines(name, plan, in_turn(80_000, 40_000), 40_000)
  }

  costs = Costs { edges: shape.edges.map(((from, to)) => if to == 40_000 + from { 2 } else { 1 }) }
  spare = limits.plan(name, shape, costs, :strict, 40_001)
  check_totals(name, spare, 40_001, 39_999)
}

fn check_open_shifts() {
  (name, shape) = ("two shifts with any wait", shapes.two_shifts(8000, 4000))
  costs = Costs { edges: shape.edges.map(_ => 0) }
  plan = limits.plan(name, shape, costs, :strict)
  check_machines(name, plan, in_turn(8000, 4000), 0)
}

fn check_depot() {
  (name, shape) = ("depot", shapes.hub(80_001))
  plan = limits.plan(name, shape, even_costs(shape), :ordinary)
  check_totals(name, plan, 40_000, 80_000)

  spare = limits.plan(name, shape, with_start_costs(shape), :ordinary, 80_001)
  check_totals(name, spare, 40_000, 40_080_000)
}

fn check_groups() {
  group = Shape { node_count: 4, edges: [(0, 2), (0, 3), (1, 2), (1, 3)] }
  (name, shape) = ("groups of four", group.repeated(200_000))
  costs = Costs { edges: List.filled_by(shape.edges.size, edge => [1, 2, 2, 10][edge % 4]) }
  var machines = List<List<Int>>()
  for first in 0..800_000 by 4 {
    machines.push([first, first + 3])
    machines.push([first + 1, first + 2])
  }

  plan = limits.plan(name, shape, costs, :strict)
  check_machines(name, plan, machines, 800_000)
}

fn check_rounds() {
  (name, shape) = ("rounds of ten", shapes.path(10).repeated(80_000))
  machines = List.filled_by(80_000, round => List.filled_by(10, job => 10 * round + job))
  plan = limits.plan(name, shape, even_costs(shape), :strict)
  check_machines(name, plan, machines, 720_000)
}

fn check_no_edges() {
  (name, shape) = ("no edges", Shape { node_count: 1_000_000, edges: [] })
  plan = limits.plan(name, shape, even_costs(shape), :strict)
  check_machines(name, plan, in_turn(1_000_000, 1_000_000), 0)
}

fn main() {
  check_short_waits()
  check_paying_edges()
  check_long_waits()
  check_long_jobs()
  check_two_shifts()
  check_open_shifts()
  check_depot()
  check_groups()
  check_rounds()
  check_no_edges()
}

import chains { Bottleneck, Costs, Dag, Mode, Plan, Prices, TooFewMachines }
import random
import sim
import tasks
import ./model
import ./plan_model { Figures, Spread, Timetable }

fn routes_of(plan: Plan) -> List<List<List<Int>>> {
  plan.machines.map(jobs => jobs.map(job => plan.route_after(job)))
}

test "case 1: the cheapest edge isn't always part of the cheapest plan" {
  dag = Dag.new(4, [(0, 2), (0, 3), (1, 2), (1, 3)])
  plan = dag.cheapest_plan(Costs { edges: [1, 2, 2, 10] }, each(Mode.all))
  expect plan.machines == [[0, 3], [1, 2]] and routes_of(plan) == [[[1], []], [[2], []]]
  expect plan.machine_costs == [2, 2] and plan.total == 4
}

const crossing: List<(Int, Int)> = [(0, 2), (1, 2), (2, 3), (2, 4)]

test "case 2: one machine does the job at a crossing, and the other passes it" {
  (dag, costs) = (Dag.new(5, crossing), Costs { edges: [1, 2, 4, 8] })
  plan = dag.cheapest_plan(costs)
  expect plan.machines.map(jobs => jobs.size).sorted() == [2, 3] and plan.total == 15

  strict = dag.cheapest_plan(costs, :strict)
  expect strict.machines == [[0, 2, 3], [1], [4]] and strict.total == 5
}

fn refusal(dag: Dag, costs: Costs, mode: Mode, available: Int) -> TooFewMachines {
  _ = dag.cheapest_plan(costs, mode, available) catch error { return error }
  panic("it wasn't refused")
}

test "case 2: two machines are too few for the stricter mode" {
  error = refusal(Dag.new(5, crossing), Costs { edges: [1, 2, 4, 8] }, :strict, 2)
  bottleneck = Bottleneck { nodes: [0, 1, 3, 4], predecessors: [2] }
  expect error == TooFewMachines { needed: 3, evidence: :bottleneck(bottleneck) }
  expect "{error}" == "too few machines are available, since the jobs need 3"
}

test "case 3: a repeated edge has its own cost, and a route can beat a direct edge" {
  dag = Dag.new(5, crossing + [(1, 4), (2, 4)])
  costs = Costs { edges: [1, 2, 4, 8, 20, 3] }
  plan = dag.cheapest_plan(costs)
  expect plan.machines.size == 2 and plan.total == 10
  expect List.filled_by(5, job => plan.route_after(job)).join([]).sorted() == [0, 1, 2, 5]

  strict = dag.cheapest_plan(costs, :strict)
  expect strict.machines == [[0, 2, 3], [1, 4]] and strict.total == 25
  expect routes_of(strict) == [[[0], [2], []], [[4], []]]
}

const zigzag: List<(Int, Int)> = [(0, 2), (0, 3), (1, 2)]

test "case 4: the fewest machines are used, whatever that costs" {
  plan = Dag.new(4, zigzag).cheapest_plan(Costs { edges: [0, 100, 100] }, each(Mode.all))
  expect plan.machines == [[0, 3], [1, 2]] and plan.total == 200
}

test "case 4: a spare machine is used if it saves anything, and one is too few" {
  (dag, costs, mode) = (Dag.new(4, zigzag), Costs { edges: [0, 100, 100] }, each(Mode.all))
  plan = dag.cheapest_plan(costs, mode, available: each(3, 4, Int.max_value()))
  expect plan.machines == [[0, 2], [1], [3]] and plan.total == 0
  expect refusal(dag, costs, mode, 1).needed == 2
}

test "case 5: of two plans that cost the same, the one with fewer machines wins" {
  (dag, mode) = (Dag.new(4, zigzag), each(Mode.all))
  costs = Costs { edges: [0, 100, 100], starts: List.filled(4, 150) }
  plan = dag.cheapest_plan(costs, mode, available: 4)
  expect plan.machines == [[0, 2], [1], [3]] and plan.total == 450

  tied = dag.cheapest_plan(Costs { ..costs, ends: List.filled(4, 50) }, mode, available: 4)
  expect tied.machines == [[0, 3], [1, 2]] and tied.total == 600
}

test "a machine that saves only 1 is still used" {
  plan = Dag.new(2, [(0, 1)]).cheapest_plan(Costs { edges: [1] }, each(Mode.all), available: 2)
  expect plan.machines == [[0], [1]]
}

test "case 6: a machine can't start at a job that it only passes" {
  costs = Costs { edges: [1, 1], starts: [0, 50, 70] }
  plan = Dag.new(3, [(0, 1), (0, 2)]).cheapest_plan(costs, each(Mode.all))
  expect plan.machines == [[0, 2], [1]] and plan.machine_costs == [1, 50] and plan.total == 51
}

test "nor can it end at one" {
  costs = Costs { edges: [1, 1], ends: [50, 70, 0] }
  plan = Dag.new(3, [(0, 2), (1, 2)]).cheapest_plan(costs, each(Mode.all))
  expect plan.machines == [[0], [1, 2]] and plan.machine_costs == [50, 1]
}

test "case 7: a total that's too large for an Int is exact" {
  costs = Costs { edges: [9223372036854775807, 9223372036854775807] }
  plan = Dag.new(3, [(0, 1), (1, 2)]).cheapest_plan(costs, each(Mode.all))
  expect plan.machines == [[0, 1, 2]] and plan.total == 18446744073709551614
}

test "case 7: costs can be negative" {
  dag = Dag.new(3, [(0, 1), (1, 2), (0, 2)])
  plan = dag.cheapest_plan(Costs { edges: [-5, -5, 1] }, each(Mode.all), available: 3)
  expect plan.machines == [[0, 1, 2]] and plan.total == -10
}

test "case 8: no jobs need no machines" {
  choices: List<Int?> = [none, 0, 1]
  plan = Dag.new(0, []).cheapest_plan(Costs { edges: [] }, each(Mode.all), each(choices))
  expect plan.machines.is_empty() and plan.machine_costs.is_empty() and plan.total == 0
}

test "a negative number of machines is too few, even for no jobs" {
  available = each(-1, Int.min_value())
  expect refusal(Dag.new(0, []), Costs { edges: [] }, each(Mode.all), available).needed == 0
}

test "README's example, with the figures that it checks" {
  dag = Dag.new(5, crossing)
  costs = Costs { edges: [1, 2, 4, 8], starts: [1, 2, 3, 3, 3], ends: [3, 3, 2, 1, 1] }
  plan = dag.cheapest_plan(costs)
  expect plan.machines == [[0, 3], [1, 2, 4]] and plan.route_after(0) == [0, 2]
  expect plan.machine_costs == [7, 13] and plan.total == 20
  expect plan.prices == Prices { arriving: [7, 8, 0, 4, 8], leaving: [-1, -2, 0, -1, -1], fee: 6 }

  strict = dag.cheapest_plan(costs, :strict, available: 4)
  expect strict.machines == [[0, 2, 3], [1], [4]] and strict.total == 16
}

fn panics(costs: Costs) -> Bool {
  dag = Dag.new(2, [(0, 1)])
  _ = tasks.isolated(() => dag.cheapest_plan(costs)) catch tasks.StopReport(_) { return true }
  false
}

test "a list of costs of the wrong length panics" {
  expect not panics(Costs { edges: [1], starts: [2, 3], ends: [4, 5] })

  sim.allow_panics(3)
  expect panics(Costs { edges: List.filled(each(0, 2), 1) })

  wrong = List.filled(each(0, 1, 3), 1)
  expect panics(Costs { edges: [1], starts: wrong }) and panics(Costs { edges: [1], ends: wrong })
}

pub fn request(timetable: Timetable) -> (Dag, Costs) {
  Timetable { sample, edge_costs, starts, ends } = timetable
  (Dag.new(sample.node_count, sample.edges), Costs { edges: edge_costs, starts, ends })
}

fn checked_plan(timetable: Timetable, mode: Mode, available: Int?) -> Plan {
  (dag, costs) = request(timetable)
  plan = dag.cheapest_plan(costs, mode, available)
  check_plan(timetable, mode, available, plan)
  plan
}

// Checks the plan's jobs, routes, costs and evidence against the timetable.
pub fn check_plan(timetable: Timetable, mode: Mode, available: Int?, plan: Plan) {
  expect plan.job_count == timetable.sample.node_count
  expect timetable.sample.reachability().is_cover(plan.machines) and plan.machines.is_sorted()
  expect plan.machine_costs.size == plan.machines.size and plan.total == plan.machine_costs.sum()
  for at, routes in routes_of(plan) {
    cost = timetable.machine_cost(mode == :strict, plan.machines[at], routes)
    expect cost == plan.machine_costs[at]
  }

  Prices { arriving, leaving, fee } = plan.prices
  allowed = available else plan.machines.size
  expect plan.machines.size <= allowed
  expect timetable.passes_check(
    mode == :strict,
    Figures { arriving, leaving, fee },
    allowed,
    plan.total,
  )
}

fn check_refusal(timetable: Timetable, mode: Mode, available: Int, needed: Int) {
  (dag, costs) = request(timetable)
  error = refusal(dag, costs, mode, available)
  expect error.needed == needed
  match error.evidence {
    :unordered(nodes) => {
      expect mode == :ordinary and nodes.size == needed
      expect timetable.sample.reachability().is_unordered(nodes)
    }
    :bottleneck(bottleneck) => {
      expect mode == :strict and bottleneck == dag.fewest_paths().bottleneck
    }
  }
}

// Tries no number of machines, and then every number up to more than there are jobs.
fn check_cheapest(timetable: Timetable, mode: Mode) {
  totals = timetable.least_totals(mode == :strict)
  needed = totals.find_where(total => total is not none) else panic("each job can have a machine")
  fewest = checked_plan(timetable, mode, none)
  expect fewest.machines.size == needed and totals[needed] == fewest.total

  for available in 0..needed { check_refusal(timetable, mode, available, needed) }
  for available in needed..=totals.size {
    least = totals.first_items(available + 1).filter_map(total => total).min()
    plan = checked_plan(timetable, mode, available)
    expect least == plan.total and totals.find(least) == plan.machines.size
  }
}

test "every graph of up to four jobs, against a search of all the plans" {
  var rng = random.new(1)
  (mode, spread) = (each(Mode.all), each(Spread.all))
  for sample in model.all_samples(each(0..=4)) {
    check_cheapest(plan_model.random_timetable(edit rng, sample, spread), mode)
  }
}

test "small random graphs, against that search" (seed: u32, mode: Mode, spread: Spread) {
  var rng = random.new(seed)
  sample = model.random_sample(edit rng, 9)
  check_cheapest(plan_model.random_timetable(edit rng, sample, spread), mode)
}

test "larger random graphs, by their evidence" (seed: u32, mode: Mode, spread: Spread) {
  var rng = random.new(seed)
  sample = model.random_sample(edit rng, 100)
  timetable = plan_model.random_timetable(edit rng, sample, spread)
  fewest = checked_plan(timetable, mode, none)
  available = rng.between(fewest.machines.size, sample.node_count)
  plan = checked_plan(timetable, mode, available)
  expect plan.total <= fewest.total

  again = checked_plan(timetable, mode, available)
  expect again.machines == plan.machines and routes_of(again) == routes_of(plan)
  expect again.prices == plan.prices
}

import chains { Bottleneck, Costs, Dag, Mode, Plan, Prices, TooFewMachines }
import random
import ./model
import ./plan_helpers { check_plan, request, routes_by_job, square, three_branches, zigzag }
import ./plan_model { Spread, Timetable }

test "the cheapest edge isn't always part of the cheapest plan" {
  dag = Dag.new(4, square)
  plan = dag.cheapest_plan(Costs { edges: [1, 2, 2, 10] }, each(Mode.all))
  expect plan.machines == [[0, 3], [1, 2]] and routes_by_job(plan) == [[1], [2], [], []]
  expect plan.machine_costs == [2, 2] and plan.total == 4
}

const crossing: List<(Int, Int)> = [(0, 2), (1, 2), (2, 3), (2, 4)]

test "one machine does the job at a crossing, and the other passes it" {
  (dag, costs) = (Dag.new(5, crossing), Costs { edges: [1, 2, 4, 8] })
  plan = dag.cheapest_plan(costs)
  expect plan.machines.map(jobs => jobs.size).sorted() == [2, 3] and plan.total == 15

  strict = dag.cheapest_plan(costs, :strict)
  expect strict.machines == [[0, 2, 3], [1], [4]] and strict.total == 5
}

fn refusal(dag: Dag, costs: Costs, mode: Mode, available: Int) -> TooFewMachines {
  _ = dag.cheapest_plan(costs, mode, available) catch error { return error }
  panic("it wasn't refused")
}

test "two machines are too few for a crossing in the stricter mode, and the refusal says why" {
  error = refusal(Dag.new(5, crossing), Costs { edges: [1, 2, 4, 8] }, :strict, 2)
  bottleneck = Bottleneck { nodes: [0, 1, 3, 4], predecessors: [2] }
  expect error == TooFewMachines { needed: 3, evidence: :bottleneck(bottleneck) }
  expect "{error}" == "too few machines are available, since the jobs need 3"
}

test "two machines are too few for three branches, and each mode gives its own evidence" {
  (dag, costs) = (Dag.new(4, three_branches), Costs { edges: [1, 1, 1] })
  ordinary = refusal(dag, costs, :ordinary, 2)
  expect ordinary == TooFewMachines { needed: 3, evidence: :unordered([1, 2, 3]) }

  strict = refusal(dag, costs, :strict, 2)
  bottleneck = Bottleneck { nodes: [0, 1, 2, 3], predecessors: [0] }
  expect strict == TooFewMachines { needed: 3, evidence: :bottleneck(bottleneck) }
}

test "a repeated edge has its own cost, and a route can beat a direct edge" {
  dag = Dag.new(5, crossing + [(1, 4), (2, 4)])
  costs = Costs { edges: [1, 2, 4, 8, 20, 3] }
  plan = dag.cheapest_plan(costs)
  expect plan.machines.size == 2 and plan.total == 10
  expect routes_by_job(plan).join([]).sorted() == [0, 1, 2, 5]

  strict = dag.cheapest_plan(costs, :strict)
  expect strict.machines == [[0, 2, 3], [1, 4]] and strict.total == 25
  expect routes_by_job(strict) == [[0], [4], [2], [], []]
}

test "with no number given, the fewest machines are used, whatever that costs" {
  plan = Dag.new(4, zigzag).cheapest_plan(Costs { edges: [0, 100, 100] }, each(Mode.all))
  expect plan.machines == [[0, 3], [1, 2]] and plan.total == 200
}

test "a spare machine is used if it saves anything, and a plan for too few is refused" {
  (dag, costs, mode) = (Dag.new(4, zigzag), Costs { edges: [0, 100, 100] }, each(Mode.all))
  plan = dag.cheapest_plan(costs, mode, available: each(3, 4, Int.max_value()))
  expect plan.machines == [[0, 2], [1], [3]] and plan.total == 0
  expect refusal(dag, costs, mode, 1).needed == 2
}

test "of two plans that cost the same, the one with fewer machines wins" {
  (dag, mode) = (Dag.new(4, zigzag), each(Mode.all))
  costs = Costs { edges: [0, 100, 100], starts: List.filled(4, 150) }
  plan = dag.cheapest_plan(costs, mode, available: 4)
  expect plan.machines == [[0, 2], [1], [3]] and plan.total == 450

  tied = dag.cheapest_plan(Costs { ..costs, ends: List.filled(4, 50) }, mode, available: 4)
  expect tied.machines == [[0, 3], [1, 2]] and tied.total == 600
}

test "a spare machine that saves only 1 is used" {
  plan = Dag.new(2, [(0, 1)]).cheapest_plan(Costs { edges: [1] }, each(Mode.all), available: 2)
  expect plan.machines == [[0], [1]]
}

test "a machine can't start at a job that it only passes" {
  costs = Costs { edges: [1, 1], starts: [0, 50, 70] }
  plan = Dag.new(3, [(0, 1), (0, 2)]).cheapest_plan(costs, each(Mode.all))
  expect plan.machines == [[0, 2], [1]] and plan.machine_costs == [1, 50] and plan.total == 51
}

test "a machine can't end at a job that it only passes" {
  costs = Costs { edges: [1, 1], ends: [50, 70, 0] }
  plan = Dag.new(3, [(0, 2), (1, 2)]).cheapest_plan(costs, each(Mode.all))
  expect plan.machines == [[0], [1, 2]] and plan.machine_costs == [50, 1]
}

test "a plan's total that's too large for an Int is exact" {
  costs = Costs { edges: [9223372036854775807, 9223372036854775807] }
  plan = Dag.new(3, [(0, 1), (1, 2)]).cheapest_plan(costs, each(Mode.all))
  expect plan.machines == [[0, 1, 2]] and plan.total == 18446744073709551614
}

test "a plan takes edges whose costs are negative" {
  dag = Dag.new(3, [(0, 1), (1, 2), (0, 2)])
  plan = dag.cheapest_plan(Costs { edges: [-5, -5, 1] }, each(Mode.all), available: 3)
  expect plan.machines == [[0, 1, 2]] and plan.total == -10
}

// Jobs 0 and 1 lead to a bridge from job 2 to job 3, which leads to jobs 4 and 5.
const bridge: List<(Int, Int)> = [(0, 2), (1, 2), (2, 3), (3, 4), (3, 5)]

fn crossings_of_bridge(plan: Plan) -> Int { routes_by_job(plan).join([]).count(edge => edge == 2) }

test "an edge with a negative cost pays each machine that travels it" {
  (dag, costs) = (Dag.new(6, bridge), Costs { edges: [1, 1, -10, 1, 1] })
  fewest = dag.cheapest_plan(costs)
  expect fewest.machines.size == 2 and crossings_of_bridge(fewest) == 2 and fewest.total == -16

  spare = dag.cheapest_plan(costs, available: 6)
  expect spare.machines.size == 3 and crossings_of_bridge(spare) == 3 and spare.total == -26
}

test "in the stricter mode, an edge with a negative cost pays only one machine" {
  (dag, costs) = (Dag.new(6, bridge), Costs { edges: [1, 1, -10, 1, 1] })
  fewest = dag.cheapest_plan(costs, :strict)
  expect fewest.machines.size == 3 and fewest.total == -8

  spare = dag.cheapest_plan(costs, :strict, available: 6)
  expect spare.machines.size == 5 and spare.total == -10
}

test "a plan's order, costs and routes go by the jobs' numbers, even if edges lead downward" {
  costs = Costs { edges: [5, 7], starts: [100, 100, 1, 2], ends: [10, 20, 100, 100] }
  plan = Dag.new(4, [(3, 1), (2, 0)]).cheapest_plan(costs, each(Mode.all))
  expect plan.machines == [[2, 0], [3, 1]] and routes_by_job(plan) == [[], [], [1], [0]]
  expect plan.machine_costs == [18, 27] and plan.total == 45
}

test "a machine's cost that's too far below zero for an Int is exact" {
  lowest = List.filled(3, -9223372036854775808)
  costs = Costs { edges: [], starts: lowest, ends: lowest }
  plan = Dag.new(3, []).cheapest_plan(costs, each(Mode.all))
  expect plan.machine_costs == List<i128>.filled(3, -18446744073709551616)
  expect plan.total == -55340232221128654848
}

test "costs fit a graph just when each list that's given has the right length" {
  dag = Dag.new(2, [(0, 1)])
  expect Costs { edges: [1] }.fits(dag) and Costs { edges: [1], ends: [2, 3] }.fits(dag)
  expect not Costs { edges: [] }.fits(dag)
  expect not Costs { edges: [1], starts: [] }.fits(dag)
  expect not Costs { edges: [1], ends: [2, 3, 4] }.fits(dag)
}

test "no jobs need no machines" {
  choices: List<Int?> = [none, 0, 1]
  plan = Dag.new(0, []).cheapest_plan(Costs { edges: [] }, each(Mode.all), each(choices))
  expect plan.machines.is_empty() and plan.machine_costs.is_empty() and plan.total == 0
}

test "a negative number of machines is too few, even for no jobs" {
  available = each(-1, Int.min_value())
  expect refusal(Dag.new(0, []), Costs { edges: [] }, each(Mode.all), available).needed == 0
}

test "README's cheapest plan has the prices that its worked example checks" {
  dag = Dag.new(5, crossing)
  costs = Costs { edges: [1, 2, 4, 8], starts: [1, 2, 3, 3, 3], ends: [3, 3, 2, 1, 1] }
  plan = dag.cheapest_plan(costs)
  expect plan.machines == [[0, 3], [1, 2, 4]] and plan.route_after(0) == [0, 2]
  expect plan.machine_costs == [7, 13] and plan.total == 20
  expect plan.prices == Prices { arriving: [7, 8, 0, 4, 8], leaving: [-1, -2, 0, -1, -1], fee: 6 }

  strict = dag.cheapest_plan(costs, :strict, available: 4)
  expect strict.machines == [[0, 2, 3], [1], [4]] and strict.total == 16
}

fn checked_plan(timetable: Timetable, mode: Mode, available: Int?) -> Plan {
  (dag, costs) = request(timetable)
  plan = dag.cheapest_plan(costs, mode, available)
  check_plan(timetable, mode, available, plan)
  plan
}

fn check_refusal(timetable: Timetable, mode: Mode, available: Int, needed: Int) {
  (dag, costs) = request(timetable)
  error = refusal(dag, costs, mode, available)
  expect error.needed == needed
  match error.evidence {
    :unordered(nodes) => {
      expect mode == :ordinary and nodes.size == needed
      expect timetable.sample.reachability().is_unordered(nodes)
    }
    :bottleneck(bottleneck) => {
      expect mode == :strict and bottleneck == dag.fewest_paths().bottleneck
    }
  }
}

// Tries no number of machines, and then every number up to more than there are jobs.
fn check_cheapest(timetable: Timetable, mode: Mode) {
  totals = timetable.least_totals(mode == :strict)
  needed = totals.find_where(total => total is not none) else panic("each job can have a machine")
  fewest = checked_plan(timetable, mode, none)
  expect fewest.machines.size == needed and totals[needed] == fewest.total

  for available in 0..needed { check_refusal(timetable, mode, available, needed) }
  for available in needed..=totals.size {
    least = totals.first_items(available + 1).filter_map(total => total).min()
    plan = checked_plan(timetable, mode, available)
    expect least == plan.total and totals.find(least) == plan.machines.size
  }
}

test "the plan for every graph of up to four jobs is the cheapest that a full search finds" {
  var rng = random.new(1)
  (mode, spread) = (each(Mode.all), each(Spread.all))
  for sample in model.all_samples(each(0..=4)) {
    check_cheapest(plan_model.random_timetable(edit rng, sample, spread), mode)
  }
}

test "small random plans are the cheapest there are" (seed: u32, mode: Mode, spread: Spread) {
  var rng = random.new(seed)
  sample = model.random_sample(edit rng, 9)
  check_cheapest(plan_model.random_timetable(edit rng, sample, spread), mode)
}

test "larger random plans pass README's check" (seed: u32, mode: Mode, spread: Spread) {
  var rng = random.new(seed)
  sample = model.random_sample(edit rng, 100)
  timetable = plan_model.random_timetable(edit rng, sample, spread)
  fewest = checked_plan(timetable, mode, none)
  available = rng.between(fewest.machines.size, sample.node_count)
  plan = checked_plan(timetable, mode, available)
  expect plan.total <= fewest.total

  again = checked_plan(timetable, mode, available)
  expect again.machines == plan.machines and routes_by_job(again) == routes_by_job(plan)
  expect again.prices == plan.prices
}

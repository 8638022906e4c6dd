import chains { Costs, Dag, Plan, TooFewMachines }
import random
import ./model
import ./plan { check_plan, request }
import ./plan_model { Spread, Timetable }

fn routes_of(plan: Plan) -> List<List<Int>> {
  List.filled_by(plan.job_count, job => plan.route_after(job))
}

fn kept(dag: Dag, costs: Costs, current: [List<Int>], available: Int? = none) -> Plan {
  revision = dag.revised_plan(costs, current, available)
  expect revision.is_kept
  revision.plan
}

// Checks that the answer is the one for no current plan, in every part.
fn replaced(dag: Dag, costs: Costs, current: [List<Int>], available: Int? = none) -> Plan {
  revision = dag.revised_plan(costs, current, available)
  (plan, usual) = (revision.plan, dag.cheapest_plan(costs, :strict, available))
  expect not revision.is_kept
  expect plan.machines == usual.machines and routes_of(plan) == routes_of(usual)
  expect plan.machine_costs == usual.machine_costs and plan.total == usual.total
  expect plan.prices == usual.prices
  plan
}

const square: List<(Int, Int)> = [(0, 2), (0, 3), (1, 2), (1, 3)]

test "case 1: either of two equally cheap plans is kept" {
  (dag, costs) = (Dag.new(4, square), Costs { edges: [1, 1, 1, 1] })
  plan = kept(dag, costs, [[0, 2], [1, 3]])
  expect plan.machines == [[0, 2], [1, 3]] and routes_of(plan) == [[0], [3], [], []]
  expect plan.machine_costs == [1, 1] and plan.total == 2

  other = kept(dag, costs, [[0, 3], [1, 2]])
  expect other.machines == [[0, 3], [1, 2]] and routes_of(other) == [[1], [2], [], []]
}

test "case 2: the machines come back in order, without the one that has no jobs" {
  plan = kept(Dag.new(4, square), Costs { edges: [1, 1, 1, 1] }, [[1, 2], [], [0, 3]])
  expect plan.machines == [[0, 3], [1, 2]]
}

test "case 3: a dearer plan is replaced" {
  plan = replaced(Dag.new(4, square), Costs { edges: [1, 2, 2, 10] }, [[0, 2], [1, 3]])
  expect plan.machines == [[0, 3], [1, 2]] and plan.total == 4
}

test "case 4: a plan that's out of date is replaced" {
  outdated: List<List<List<Int>>> = [
    [[0, 3], [1]],
    [[0, 2], [1, 2]],
    [[0, 3], [1, 2, 4]],
    [[0, 3], [-1, 1, 2]],
    [[3, 0], [1, 2]],
  ]

  plan = replaced(Dag.new(4, square), Costs { edges: [1, 2, 2, 10] }, each(outdated))
  expect plan.machines == [[0, 3], [1, 2]]
}

test "a plan that's out of date is replaced even if it costs nothing and machines are spare" {
  outdated: List<List<List<Int>>> = [
    [],
    [[]],
    [[0, 1, 2], [1]],
    [[0, 1, 2], [0, 1, 2]],
    [[0, 0, 1, 2]],
    [[0, 1, 2], [Int.min_value()], [Int.max_value()]],
    // Job 0 reaches job 2, but not by one edge.
    [[0, 2], [1]],
  ]

  _ = replaced(Dag.new(3, [(0, 1), (1, 2)]), Costs { edges: [0, 0] }, each(outdated), available: 9)
}

test "case 5: a kept plan takes the earliest of the cheapest edges" {
  dag = Dag.new(4, square + [(0, 2), (0, 2)])
  plan = kept(dag, Costs { edges: [9, 1, 1, 1, 1, 1] }, [[0, 2], [1, 3]])
  expect routes_of(plan) == [[4], [3], [], []] and plan.total == 2
}

test "case 6: start costs count" {
  dag = Dag.new(3, [(0, 1), (0, 2)])
  plan = replaced(dag, Costs { edges: [1, 1], starts: [0, 50, 70] }, [[0, 1], [2]])
  expect plan.machines == [[0, 2], [1]] and plan.total == 51

  tied = kept(dag, Costs { edges: [1, 1], starts: [0, 50, 50] }, [[0, 1], [2]])
  expect tied.machines == [[0, 1], [2]] and tied.machine_costs == [1, 50]
}

const zigzag: List<(Int, Int)> = [(0, 2), (0, 3), (1, 2)]

test "case 7: keeping a plan comes before the rule that a tie goes to fewer machines" {
  dag = Dag.new(4, zigzag)
  costs = Costs { edges: [0, 100, 100], starts: List.filled(4, 150), ends: List.filled(4, 50) }
  usual = dag.cheapest_plan(costs, :strict, available: 4)
  expect usual.machines == [[0, 3], [1, 2]] and usual.total == 600

  plan = kept(dag, costs, [[0, 2], [1], [3]], available: 4)
  expect plan.machines == [[0, 2], [1], [3]] and plan.total == 600
}

test "case 8: with no jobs, a plan with no machines is kept" {
  plan = kept(Dag.new(0, []), Costs { edges: [] }, [])
  expect plan.machines.is_empty() and plan.total == 0
}

test "a plan with too many machines is replaced, even if it's cheaper or as cheap" {
  (dag, costs) = (Dag.new(4, zigzag), Costs { edges: [each(0, 200), 100, 100] })
  choices: List<Int?> = [none, 2]
  plan = replaced(dag, costs, [[0, 2], [1], [3]], each(choices))
  expect plan.machines == [[0, 3], [1, 2]] and plan.total == 200
}

test "that plan is kept once its machines are available" {
  plan = kept(Dag.new(4, zigzag), Costs { edges: [0, 100, 100] }, [[0, 2], [1], [3]], available: 3)
  expect plan.machines == [[0, 2], [1], [3]] and plan.total == 0
}

test "a machine with no jobs doesn't count toward those available" {
  costs = Costs { edges: [0, 100, 100] }
  plan = kept(Dag.new(4, zigzag), costs, [[0, 2], [], [1], [3]], available: 3)
  expect plan.machines == [[0, 2], [1], [3]] and plan.total == 0
}

test "too few machines are still refused" {
  expect Dag.new(4, zigzag)
    .revised_plan(Costs { edges: [0, 0, 0] }, [[0, 3], [1, 2]], each(-1, 1)) fails TooFewMachines {
      needed: 2,
      ..,
    }
}

test "a saving of 1 counts, in a total that's too large for an Int" {
  (dag, most) = (Dag.new(4, square), Int.max_value())
  costs = Costs { edges: [most, most, most - 1, most] }
  expect replaced(dag, costs, [[0, 2], [1, 3]]).total == 18446744073709551613
  expect kept(dag, costs, [[0, 3], [1, 2]]).total == 18446744073709551613
}

test "README's example" {
  dag = Dag.new(4, square)
  current: List<List<Int>> = [[1, 3], [0, 2]]
  expect kept(dag, Costs { edges: [1, 1, 1, 1] }, current).machines == [[0, 2], [1, 3]]

  better = replaced(dag, Costs { edges: [1, 2, 2, 10] }, current, available: 2)
  expect better.machines == [[0, 3], [1, 2]] and better.total == 4
}

// `totals` has the least that a plan costs with each number of machines.
fn check_revision(timetable: Timetable, totals: [i128?], current: [List<Int>], available: Int?) {
  (dag, costs) = request(timetable)
  allowed = available else fewest_machines(totals)
  least = totals.first_items(allowed + 1).filter_map(total => total).min() else panic("enough")
  if timetable.roster(current) is some(roster)
      and roster.machines.size <= allowed
      and roster.total <= least {
    plan = kept(dag, costs, current, available)
    expect plan.machines == roster.machines and routes_of(plan) == roster.routes
    check_plan(timetable, :strict, available, plan)
  } else {
    _ = replaced(dag, costs, current, available)
  }
}

fn fewest_machines(totals: [i128?]) -> Int {
  totals.find_where(total => total is not none) else panic("each job can have a machine")
}

// Moves, repeats, drops or adds a job, which usually leaves the plan out of date.
fn damage(edit rng: random.Rng, edit machines: List<List<Int>>, job_count: Int) {
  edit jobs = machines[rng.below(machines.size)]
  if not jobs.is_empty() and rng.below(2) == 0 { _ = jobs.remove(rng.below(jobs.size)) }
  if rng.below(3) > 0 {
    jobs.insert(rng.between(0, jobs.size), rng.between(-1, job_count))
  }
}

// Gives each possible plan as the current one, in a random order, and then a damaged copy of it.
fn check_every_current_plan(edit rng: random.Rng, timetable: Timetable) {
  totals = timetable.least_totals(true)
  for machines in plan_model.strict_plans(timetable.sample) {
    var current = machines + [List<Int>()]
    rng.shuffle(edit current)
    available = rng.between(fewest_machines(totals), totals.size)
    check_revision(timetable, totals, current, none)
    check_revision(timetable, totals, current, available)

    damage(edit rng, edit current, timetable.sample.node_count)
    check_revision(timetable, totals, current, available)
  }
}

test "every current plan for every graph of up to four jobs, against the model" {
  var rng = random.new(2)
  spread = each(Spread.all)
  for sample in model.all_samples(each(0..=4)) {
    check_every_current_plan(edit rng, plan_model.random_timetable(edit rng, sample, spread))
  }
}

test "every current plan for small random graphs, against the model" (seed: u32, spread: Spread) {
  var rng = random.new(seed)
  sample = model.random_sample(edit rng, 7)
  check_every_current_plan(edit rng, plan_model.random_timetable(edit rng, sample, spread))
}

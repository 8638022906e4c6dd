import chains { Bottleneck, Costs, Dag, Plan, TooFewMachines }
import random
import ./model
import ./plan_helpers { check_plan, request, routes_by_job, square, three_branches, zigzag }
import ./plan_model { Spread, Timetable }

fn kept(dag: Dag, costs: Costs, current: [List<Int>], available: Int? = none) -> Plan {
  revision = dag.revised_plan(costs, current, available)
  expect revision.is_kept
  revision.plan
}

// Checks that the answer is the one for no current plan, in every part.
fn replaced(dag: Dag, costs: Costs, current: [List<Int>], available: Int? = none) -> Plan {
  revision = dag.revised_plan(costs, current, available)
  (plan, usual) = (revision.plan, dag.cheapest_plan(costs, :strict, available))
  expect not revision.is_kept
  expect plan.machines == usual.machines and routes_by_job(plan) == routes_by_job(usual)
  expect plan.machine_costs == usual.machine_costs and plan.total == usual.total
  expect plan.prices == usual.prices
  plan
}

test "either of two equally cheap current plans is kept" {
  (dag, costs) = (Dag.new(4, square), Costs { edges: [1, 1, 1, 1] })
  plan = kept(dag, costs, [[0, 2], [1, 3]])
  expect plan.machines == [[0, 2], [1, 3]] and routes_by_job(plan) == [[0], [3], [], []]
  expect plan.machine_costs == [1, 1] and plan.total == 2

  other = kept(dag, costs, [[0, 3], [1, 2]])
  expect other.machines == [[0, 3], [1, 2]] and routes_by_job(other) == [[1], [2], [], []]
}

test "a kept plan's machines come back in order, without the one that has no jobs" {
  plan = kept(Dag.new(4, square), Costs { edges: [1, 1, 1, 1] }, [[1, 2], [], [0, 3]])
  expect plan.machines == [[0, 3], [1, 2]]
}

test "a dearer current plan is replaced" {
  plan = replaced(Dag.new(4, square), Costs { edges: [1, 2, 2, 10] }, [[0, 2], [1, 3]])
  expect plan.machines == [[0, 3], [1, 2]] and plan.total == 4
}

test "a current plan that's out of date is replaced" {
  outdated: List<List<List<Int>>> = [
    [[0, 3], [1]],
    [[0, 2], [1, 2]],
    [[0, 3], [1, 2, 4]],
    [[0, 3], [-1, 1, 2]],
    [[3, 0], [1, 2]],
  ]

  plan = replaced(Dag.new(4, square), Costs { edges: [1, 2, 2, 10] }, each(outdated))
  expect plan.machines == [[0, 3], [1, 2]]
}

test "an out-of-date plan is replaced even if it costs nothing and machines are spare" {
  outdated: List<List<List<Int>>> = [
    [],
    [[]],
    [[0, 1, 2], [1]],
    [[0, 1, 2], [0, 1, 2]],
    [[0, 0, 1, 2]],
    [[0, 1, 2], [Int.min_value()], [Int.max_value()]],
    // Job 0 reaches job 2, but not by one edge.
    [[0, 2], [1]],
  ]

  _ = replaced(Dag.new(3, [(0, 1), (1, 2)]), Costs { edges: [0, 0] }, each(outdated), available: 9)
}

test "a kept plan takes the earliest of the cheapest edges" {
  dag = Dag.new(4, square + [(0, 2), (0, 2)])
  plan = kept(dag, Costs { edges: [9, 1, 1, 1, 1, 1] }, [[0, 2], [1, 3]])
  expect routes_by_job(plan) == [[4], [3], [], []] and plan.total == 2
}

const repeated_edge: List<(Int, Int)> = [(0, 1), (0, 1), (0, 1)]

test "a current plan is kept over a spare machine if its cheapest edge pays" {
  plan = kept(Dag.new(2, repeated_edge), Costs { edges: [5, -3, -3] }, [[0, 1]], available: 2)
  expect plan.route_after(0) == [1] and plan.total == -3
}

test "a current plan whose cheapest edge costs money is only replaced if a machine is spare" {
  (dag, costs) = (Dag.new(2, repeated_edge), Costs { edges: [5, 1, 1] })
  spare = replaced(dag, costs, [[0, 1]], available: 2)
  expect spare.machines == [[0], [1]] and spare.total == 0

  fewest = kept(dag, costs, [[0, 1]])
  expect fewest.route_after(0) == [1] and fewest.total == 1
}

test "start costs count toward whether a current plan is kept" {
  dag = Dag.new(3, [(0, 1), (0, 2)])
  plan = replaced(dag, Costs { edges: [1, 1], starts: [0, 50, 70] }, [[0, 1], [2]])
  expect plan.machines == [[0, 2], [1]] and plan.total == 51

  tied = kept(dag, Costs { edges: [1, 1], starts: [0, 50, 50] }, [[0, 1], [2]])
  expect tied.machines == [[0, 1], [2]] and tied.machine_costs == [1, 50]
}

test "keeping a plan comes before the rule that a tie goes to fewer machines" {
  dag = Dag.new(4, zigzag)
  costs = Costs { edges: [0, 100, 100], starts: List.filled(4, 150), ends: List.filled(4, 50) }
  usual = dag.cheapest_plan(costs, :strict, available: 4)
  expect usual.machines == [[0, 3], [1, 2]] and usual.total == 600

  plan = kept(dag, costs, [[0, 2], [1], [3]], available: 4)
  expect plan.machines == [[0, 2], [1], [3]] and plan.total == 600
}

test "with no jobs, a current plan with no machines is kept" {
  plan = kept(Dag.new(0, []), Costs { edges: [] }, [])
  expect plan.machines.is_empty() and plan.total == 0
}

test "a current plan with too many machines is replaced, even if it's cheaper or as cheap" {
  (dag, costs) = (Dag.new(4, zigzag), Costs { edges: [each(0, 200), 100, 100] })
  choices: List<Int?> = [none, 2]
  plan = replaced(dag, costs, [[0, 2], [1], [3]], each(choices))
  expect plan.machines == [[0, 3], [1, 2]] and plan.total == 200
}

test "a current plan with a spare machine is kept if that machine is available" {
  plan = kept(Dag.new(4, zigzag), Costs { edges: [0, 100, 100] }, [[0, 2], [1], [3]], available: 3)
  expect plan.machines == [[0, 2], [1], [3]] and plan.total == 0
}

test "a machine with no jobs doesn't count toward those available" {
  costs = Costs { edges: [0, 100, 100] }
  plan = kept(Dag.new(4, zigzag), costs, [[0, 2], [], [1], [3]], available: 3)
  expect plan.machines == [[0, 2], [1], [3]] and plan.total == 0
}

test "a revision for too few machines is refused" {
  expect Dag.new(4, zigzag)
    .revised_plan(Costs { edges: [0, 0, 0] }, [[0, 3], [1, 2]], each(-1, 1)) fails TooFewMachines {
      needed: 2,
      ..,
    }
}

test "an out-of-date plan with too few machines available gets the stricter mode's refusal" {
  (dag, costs) = (Dag.new(4, three_branches), Costs { edges: [1, 1, 1] })
  _ = dag.revised_plan(costs, [[0, 9]], available: 2) catch error {
    bottleneck = Bottleneck { nodes: [0, 1, 2, 3], predecessors: [0] }
    expect error == TooFewMachines { needed: 3, evidence: :bottleneck(bottleneck) }
    return
  }

  panic("it wasn't refused")
}

test "a saving of 1 replaces a current plan, even in a total that's too large for an Int" {
  (dag, most) = (Dag.new(4, square), Int.max_value())
  costs = Costs { edges: [most, most, most - 1, most] }
  expect replaced(dag, costs, [[0, 2], [1, 3]]).total == 18446744073709551613
  expect kept(dag, costs, [[0, 3], [1, 2]]).total == 18446744073709551613
}

test "README's current plan is kept at equal costs, and replaced when it's dearer" {
  dag = Dag.new(4, square)
  current: List<List<Int>> = [[1, 3], [0, 2]]
  expect kept(dag, Costs { edges: [1, 1, 1, 1] }, current).machines == [[0, 2], [1, 3]]

  better = replaced(dag, Costs { edges: [1, 2, 2, 10] }, current, available: 2)
  expect better.machines == [[0, 3], [1, 2]] and better.total == 4
}

// `totals` has the least that a plan costs with each number of machines.
fn check_revision(timetable: Timetable, totals: [i128?], current: [List<Int>], available: Int?) {
  (dag, costs) = request(timetable)
  allowed = available else fewest_machines(totals)
  least = totals.first_items(allowed + 1).filter_map(total => total).min() else panic("enough")
  if timetable.roster(current) is some(roster)
      and roster.machines.size <= allowed
      and roster.total <= least {
    plan = kept(dag, costs, current, available)
    expect plan.machines == roster.machines and routes_by_job(plan) == roster.routes
    check_plan(timetable, :strict, available, plan)
  } else {
    _ = replaced(dag, costs, current, available)
  }
}

fn fewest_machines(totals: [i128?]) -> Int {
  totals.find_where(total => total is not none) else panic("each job can have a machine")
}

// Moves, repeats, drops or adds a job, which usually leaves the plan out of date.
fn damage(edit rng: random.Rng, edit machines: List<List<Int>>, job_count: Int) {
  edit jobs = machines[rng.below(machines.size)]
  if not jobs.is_empty() and rng.below(2) == 0 { _ = jobs.remove(rng.below(jobs.size)) }
  if rng.below(3) > 0 {
    jobs.insert(rng.between(0, jobs.size), rng.between(-1, job_count))
  }
}

// Gives each possible plan as the current one, in a random order, and then a damaged copy of it.
fn check_every_current_plan(edit rng: random.Rng, timetable: Timetable) {
  totals = timetable.least_totals(true)
  for machines in plan_model.strict_plans(timetable.sample) {
    var current = machines + [List<Int>()]
    rng.shuffle(edit current)
    available = rng.between(fewest_machines(totals), totals.size)
    check_revision(timetable, totals, current, none)
    check_revision(timetable, totals, current, available)

    damage(edit rng, edit current, timetable.sample.node_count)
    check_revision(timetable, totals, current, available)
  }
}

test "every current plan for up to four jobs is kept or replaced as the model says" {
  var rng = random.new(2)
  spread = each(Spread.all)
  for sample in model.all_samples(each(0..=4)) {
    check_every_current_plan(edit rng, plan_model.random_timetable(edit rng, sample, spread))
  }
}

test "revisions for small random graphs match the model" (seed: u32, spread: Spread) {
  var rng = random.new(seed)
  sample = model.random_sample(edit rng, 7)
  check_every_current_plan(edit rng, plan_model.random_timetable(edit rng, sample, spread))
}

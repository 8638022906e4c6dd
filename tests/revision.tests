import chains { Costs, Dag, Plan, TooFewMachines }

fn routes_of(plan: Plan) -> List<List<Int>> {
  List.filled_by(plan.job_count, job => plan.route_after(job))
}

fn kept(dag: Dag, costs: Costs, current: [List<Int>], available: Int? = none) -> Plan {
  revision = dag.revised_plan(costs, current, available)
  expect revision.is_kept
  revision.plan
}

// Checks that the answer is the one for no current plan, in every part.
fn replaced(dag: Dag, costs: Costs, current: [List<Int>], available: Int? = none) -> Plan {
  revision = dag.revised_plan(costs, current, available)
  (plan, usual) = (revision.plan, dag.cheapest_plan(costs, :strict, available))
  expect not revision.is_kept
  expect plan.machines == usual.machines and routes_of(plan) == routes_of(usual)
  expect plan.machine_costs == usual.machine_costs and plan.total == usual.total
  expect plan.prices == usual.prices
  plan
}

const square: List<(Int, Int)> = [(0, 2), (0, 3), (1, 2), (1, 3)]

test "case 1: either of two equally cheap plans is kept" {
  (dag, costs) = (Dag.new(4, square), Costs { edges: [1, 1, 1, 1] })
  plan = kept(dag, costs, [[0, 2], [1, 3]])
  expect plan.machines == [[0, 2], [1, 3]] and routes_of(plan) == [[0], [3], [], []]
  expect plan.machine_costs == [1, 1] and plan.total == 2

  other = kept(dag, costs, [[0, 3], [1, 2]])
  expect other.machines == [[0, 3], [1, 2]] and routes_of(other) == [[1], [2], [], []]
}

test "case 2: the machines come back in order, without the one that has no jobs" {
  plan = kept(Dag.new(4, square), Costs { edges: [1, 1, 1, 1] }, [[1, 2], [], [0, 3]])
  expect plan.machines == [[0, 3], [1, 2]]
}

test "case 3: a dearer plan is replaced" {
  plan = replaced(Dag.new(4, square), Costs { edges: [1, 2, 2, 10] }, [[0, 2], [1, 3]])
  expect plan.machines == [[0, 3], [1, 2]] and plan.total == 4
}

test "case 4: a plan that's out of date is replaced" {
  outdated: List<List<List<Int>>> = [
    [[0, 3], [1]],
    [[0, 2], [1, 2]],
    [[0, 3], [1, 2, 4]],
    [[0, 3], [-1, 1, 2]],
    [[3, 0], [1, 2]],
  ]

  plan = replaced(Dag.new(4, square), Costs { edges: [1, 2, 2, 10] }, each(outdated))
  expect plan.machines == [[0, 3], [1, 2]]
}

test "a plan that's out of date is replaced even if it costs nothing and machines are spare" {
  outdated: List<List<List<Int>>> = [
    [],
    [[]],
    [[0, 1, 2], [1]],
    [[0, 1, 2], [0, 1, 2]],
    [[0, 0, 1, 2]],
    [[0, 1, 2], [Int.min_value()], [Int.max_value()]],
    // Job 0 reaches job 2, but not by one edge.
    [[0, 2], [1]],
  ]

  _ = replaced(Dag.new(3, [(0, 1), (1, 2)]), Costs { edges: [0, 0] }, each(outdated), available: 9)
}

test "case 5: a kept plan takes the earliest of the cheapest edges" {
  dag = Dag.new(4, square + [(0, 2), (0, 2)])
  plan = kept(dag, Costs { edges: [9, 1, 1, 1, 1, 1] }, [[0, 2], [1, 3]])
  expect routes_of(plan) == [[4], [3], [], []] and plan.total == 2
}

test "case 6: start costs count" {
  dag = Dag.new(3, [(0, 1), (0, 2)])
  plan = replaced(dag, Costs { edges: [1, 1], starts: [0, 50, 70] }, [[0, 1], [2]])
  expect plan.machines == [[0, 2], [1]] and plan.total == 51

  tied = kept(dag, Costs { edges: [1, 1], starts: [0, 50, 50] }, [[0, 1], [2]])
  expect tied.machines == [[0, 1], [2]] and tied.machine_costs == [1, 50]
}

const zigzag: List<(Int, Int)> = [(0, 2), (0, 3), (1, 2)]

test "case 7: keeping a plan comes before the rule that a tie goes to fewer machines" {
  dag = Dag.new(4, zigzag)
  costs = Costs { edges: [0, 100, 100], starts: List.filled(4, 150), ends: List.filled(4, 50) }
  usual = dag.cheapest_plan(costs, :strict, available: 4)
  expect usual.machines == [[0, 3], [1, 2]] and usual.total == 600

  plan = kept(dag, costs, [[0, 2], [1], [3]], available: 4)
  expect plan.machines == [[0, 2], [1], [3]] and plan.total == 600
}

test "case 8: with no jobs, a plan with no machines is kept" {
  plan = kept(Dag.new(0, []), Costs { edges: [] }, [])
  expect plan.machines.is_empty() and plan.total == 0
}

test "a plan with too many machines is replaced, even if it's cheaper or as cheap" {
  (dag, costs) = (Dag.new(4, zigzag), Costs { edges: [each(0, 200), 100, 100] })
  choices: List<Int?> = [none, 2]
  plan = replaced(dag, costs, [[0, 2], [1], [3]], each(choices))
  expect plan.machines == [[0, 3], [1, 2]] and plan.total == 200
}

test "a machine with no jobs doesn't count toward those available" {
  costs = Costs { edges: [0, 100, 100] }
  plan = kept(Dag.new(4, zigzag), costs, [[0, 2], [], [1], [3]], available: 3)
  expect plan.machines == [[0, 2], [1], [3]] and plan.total == 0
}

test "too few machines are still refused" {
  expect Dag.new(4, zigzag)
    .revised_plan(Costs { edges: [0, 0, 0] }, [[0, 3], [1, 2]], each(-1, 1)) fails TooFewMachines {
      needed: 2,
      ..,
    }
}

test "a saving of 1 counts, in a total that's too large for an Int" {
  (dag, most) = (Dag.new(4, square), Int.max_value())
  costs = Costs { edges: [most, most, most - 1, most] }
  expect replaced(dag, costs, [[0, 2], [1, 3]]).total == 18446744073709551613
  expect kept(dag, costs, [[0, 3], [1, 2]]).total == 18446744073709551613
}

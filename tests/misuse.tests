// A caller's mistakes, which panic. The wrong values come from `each`, since the compiler refuses
// a mistake that it can see.

import chains { Costs, Dag }
import sim
import tasks

fn two_jobs() -> Dag { Dag.new(2, [(0, 1)]) }

fn panics<R: Copy + Owned, E: Copy>(call: concurrent fn() -> R fails E) -> Bool {
  _ = tasks.isolated(call) catch tasks.StopReport(_) { return true }
  false
}

fn plan_panics(costs: Costs) -> Bool { panics(() => two_jobs().cheapest_plan(costs)) }

test "a plan with a list of costs of the wrong length panics" {
  expect not plan_panics(Costs { edges: [1], starts: [2, 3], ends: [4, 5] })

  sim.allow_panics(3)
  expect plan_panics(Costs { edges: List.filled(each(0, 2), 1) })

  wrong = List.filled(each(0, 1, 3), 1)
  expect plan_panics(Costs { edges: [1], starts: wrong })
  expect plan_panics(Costs { edges: [1], ends: wrong })
}

test "a revision panics unless it has one cost for each edge" {
  sim.allow_panics(1)
  costs = Costs { edges: List.filled(each(0..=2), 1) }
  expect panics(() => two_jobs().revised_plan(costs, [[0, 1]])) == (costs.edges.size != 1)
}

test "asking for the route after a job panics unless that job is in the plan" {
  sim.allow_panics(1)
  (plan, job) = (two_jobs().cheapest_plan(Costs { edges: [1] }), each(-1..=2))
  expect panics(() => plan.route_after(job)) == (job == -1 or job == 2)
}

test "the heaviest set panics unless it has one weight for each node" {
  sim.allow_panics(1)
  weights = List.filled(each(1..=3), 1)
  expect panics(() => two_jobs().heaviest_unordered(weights)) == (weights.size != 2)
}

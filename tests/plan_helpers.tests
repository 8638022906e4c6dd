// What the tests of cheapest_plan and of revised_plan share.

import chains { Costs, Dag, Mode, Plan, Prices }
import ./plan_model { Figures, Timetable }

// Either of jobs 0 and 1 can be followed by either of jobs 2 and 3.
pub const square: List<(Int, Int)> = [(0, 2), (0, 3), (1, 2), (1, 3)]

// Two machines can only do these four jobs if neither takes the first edge.
pub const zigzag: List<(Int, Int)> = [(0, 2), (0, 3), (1, 2)]

// Job 0 can be followed by any one of the other three.
pub const three_branches: List<(Int, Int)> = [(0, 1), (0, 2), (0, 3)]

// The route after job 0, the route after job 1, and so on.
pub fn routes_by_job(plan: Plan) -> List<List<Int>> {
  List.filled_by(plan.job_count, job => plan.route_after(job))
}

pub fn request(timetable: Timetable) -> (Dag, Costs) {
  Timetable { sample, edge_costs, starts, ends } = timetable
  (Dag.new(sample.node_count, sample.edges), Costs { edges: edge_costs, starts, ends })
}

// Checks the plan's jobs, routes, costs and evidence against the timetable.
pub fn check_plan(timetable: Timetable, mode: Mode, available: Int?, plan: Plan) {
  expect plan.job_count == timetable.sample.node_count
  expect timetable.sample.reachability().is_cover(plan.machines) and plan.machines.is_sorted()
  expect plan.machine_costs.size == plan.machines.size and plan.total == plan.machine_costs.sum()
  for at, jobs in plan.machines {
    cost = timetable.machine_cost(mode == :strict, jobs, jobs.map(job => plan.route_after(job)))
    expect cost == plan.machine_costs[at]
  }

  Prices { arriving, leaving, fee } = plan.prices
  allowed = available else plan.machines.size
  expect plan.machines.size <= allowed
  expect timetable.passes_check(
    mode == :strict,
    Figures { arriving, leaving, fee },
    allowed,
    plan.total,
  )
}

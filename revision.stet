// Planning again in the stricter mode, where the current plan stays unless a change saves money.

part of chains

// The plan to use from now on, and whether it's the current one.
pub data Revision { plan: Plan, is_kept: Bool }

// Finds the cheapest plan in the stricter mode, but keeps the `current` one if that's as cheap.
// It's given as each machine's jobs, with the machines in any order, and one with no jobs is
// ignored.
//
// It isn't kept if it's out of date, or has more machines than `cheapest_plan` is allowed to use.
pub fn Dag.revised_plan(
  self,
  costs: Costs,
  current: [List<Int>],
  available: Int? = none,
) -> Revision fails TooFewMachines {
  require costs.fits(self)

  cheapest = @cheapest_plan(costs, :strict, available)
  var machines = current.filter(jobs => not jobs.is_empty())
  machines.sort_by_int(jobs => jobs[0])
  if machines.size <= (available else cheapest.machines.size)
      and @direct_routes(costs, machines) is some(routes) {
    machine_costs = machines.map(jobs => @checked_cost(costs, :strict, jobs, routes))
    total = machine_costs.sum()
    if total <= cheapest.total {
      // No allowed plan is cheaper, so the totals are equal, and the same prices do for both.
      plan = Plan { ..cheapest, machines, machine_costs, routes }
      return Revision { plan, is_kept: true }
    }
  }

  Revision { plan: cheapest, is_kept: false }
}

// Takes each machine from job to job by the cheapest edges. Returns none if they're out of date.
fn Dag.direct_routes(self, costs: Costs, machines: [List<Int>]) -> Routes? {
  if not @has_each_job_once(machines) { return none }
  next_jobs = @next_jobs(machines)
  edges = @cheapest_edges(costs, next_jobs)
  for job, next in next_jobs {
    if next is not none and edges[job] is none { return none }
  }

  @routes_by(edges)
}

fn Dag.has_each_job_once(self, machines: [List<Int>]) -> Bool {
  var counts = List.filled(@node_count, 0)
  for jobs in machines {
    for job in jobs {
      if not (0 <= job < @node_count) { return false }
      counts[job] += 1
    }
  }

  counts.all(count => count == 1)
}

// The job that each one's machine does next, if any.
fn Dag.next_jobs(self, machines: [List<Int>]) -> List<Int?> {
  var next_jobs = List<Int?>.filled(@node_count, none)
  for jobs in machines {
    for at in 1..jobs.size { next_jobs[jobs[at - 1]] = jobs[at] }
  }

  next_jobs
}

// The earliest of the cheapest edges from each job to its next, if there's any such edge.
fn Dag.cheapest_edges(self, costs: Costs, next_jobs: [Int?]) -> List<Int?> {
  var chosen = List<Int?>.filled(@node_count, none)
  for edge, (from, to) in @edges {
    if next_jobs[from] != to { continue }
    if chosen[from] is not some(best) or costs.edges[edge] < costs.edges[best] {
      chosen[from] = edge
    }
  }

  chosen
}

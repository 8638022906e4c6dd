// Planning again in the stricter mode, where the current plan stays unless a change saves money.

part of chains

// The plan to use from now on, and whether it's the current one.
pub data Revision { plan: Plan, is_kept: Bool }

// The machines that have any jobs.
pub spec fn busy(machines: [List<Int>]) -> [List<Int>] {
  machines.filter(jobs => not jobs.is_empty())
}

// Whether an edge is cheaper than another, or as cheap and no later in the list.
pub spec fn Costs.prefers(self, edge: Int, other: Int) -> Bool {
  cost = @edges.get(edge) else return false
  other_cost = @edges.get(other) else return false
  cost < other_cost or (cost == other_cost and edge <= other)
}

// Whether an edge is preferred to any other between the same two jobs.
pub spec fn Dag.is_best_edge(self, costs: Costs, edge: Int) -> Bool {
  0 <= edge < @edges.size and every other, ends in @edges {
    if ends == @edges[edge] { costs.prefers(edge, other) }
  }
}

pub spec fn Dag.takes_best_edges(self, costs: Costs, routes: [List<Int>]) -> Bool {
  every route in routes {
    every edge in route { @is_best_edge(costs, edge) }
  }
}

// Finds the cheapest plan in the stricter mode, but keeps the `current` one if that's as cheap.
// It's given as each machine's jobs, with the machines in any order, and one with no jobs is
// ignored.
//
// It isn't kept if it's out of date, or has more machines than `cheapest_plan` is allowed to use.
pub fn Dag.revised_plan(
  self,
  costs: Costs,
  current: [List<Int>],
  available: Int? = none,
) -> Revision fails TooFewMachines {
  require costs.fits(self)

  // The answer is just the current plan, or else just the one that there would be without it.
  claim if succeeds and result.is_kept { is_permutation(result.plan.machines, busy(current)) }
  claim if succeeds and not result.is_kept {
    identical(result.plan, @cheapest_plan(costs, :strict, available))
  }

  // Either way it's a real plan, at its stated costs.
  claim if succeeds {
    result.plan.job_count == @node_count
      and @is_plan(:strict, result.plan.machines, result.plan.all_routes())
      and first_nodes_ascend(result.plan.machines)
      and result.plan.has_exact_costs(costs)
  }

  // Keeping a plan never costs money, or takes a machine that isn't allowed.
  claim if succeeds {
    result.plan.total == @cheapest_plan(costs, :strict, available).total
  }

  claim if succeeds and available is some(count) { result.plan.machines.size <= count }
  claim if succeeds and available is none {
    result.plan.machines.size == @cheapest_plan(costs, :strict).machines.size
  }

  claim if succeeds {
    @passes_check(
      costs,
      :strict,
      result.plan.prices,
      available else result.plan.machines.size,
      result.plan.total,
    )
  }

  // If the current plan is allowed and no dearer, by any of its edges, then it's kept.
  claim if succeeds and busy(current).size <= (available else result.plan.machines.size) {
    every routes: List<List<Int>> {
      if @is_plan(:strict, busy(current), routes)
          and costs.of_plan(busy(current), routes) <= result.plan.total {
        result.is_kept
      }
    }
  }

  claim if succeeds and result.is_kept { @takes_best_edges(costs, result.plan.all_routes()) }

  // It's only refused when too few machines are available.
  claim if fails error {
    available is some(count)
      and count < error.needed
      and error.needed == @fewest_paths().paths.size
      and @is_need(:strict, error)
  }

  cheapest = @cheapest_plan(costs, :strict, available)
  var machines = current.filter(jobs => not jobs.is_empty())
  machines.sort_by_int(jobs => jobs[0])
  proof order_of_machines_is_ignored(self, costs, machines, busy(current))
  if machines.size <= (available else cheapest.machines.size)
      and @direct_routes(costs, machines) is some(routes) {
    proof sorted_partition_ascends(self, machines)

    // This is called for the costs. Its checks can't fail here, since direct_routes is proved.
    machine_costs = machines.map(jobs => @checked_cost(costs, :strict, jobs, routes))
    total = machine_costs.sum()
    prove total == costs.of_plan(machines, routes.listed())
    proof best_edges_cost_least(self, costs, machines, routes.listed())
    if total <= cheapest.total {
      // No allowed plan is cheaper, so the totals are equal, and the same prices do for both.
      plan = Plan { ..cheapest, machines, machine_costs, routes }
      return Revision { plan, is_kept: true }
    }
  }

  Revision { plan: cheapest, is_kept: false }
}

// Takes each machine from job to job by the cheapest edges. Returns none if they're out of date.
fn Dag.direct_routes(self, costs: Costs, machines: [List<Int>]) -> Routes? {
  require costs.fits(self)
  proved require every jobs in machines { not jobs.is_empty() }
  claim if result is some(routes) {
    routes.passing.size == @node_count
      and @is_plan(:strict, machines, routes.listed())
      and @takes_best_edges(costs, routes.listed())
  }

  claim if result is none { not @is_path_cover(machines) }

  if not @has_each_job_once(machines) { return none }
  next_jobs = @next_jobs(machines)
  edges = @cheapest_edges(costs, next_jobs)
  for job, next in next_jobs {
    if next is not none and edges[job] is none { return none }
  }

  @routes_from_edges(edges)
}

fn Dag.has_each_job_once(self, machines: [List<Int>]) -> Bool {
  proved require every jobs in machines { not jobs.is_empty() }
  claim result == @is_partition(machines)

  var counts = List.filled(@node_count, 0)
  for done, jobs in machines {
    invariant every job, count in counts { count == appearances(machines[..done], job) }

    for at, job in jobs {
      invariant every other, count in counts {
        count == appearances(machines[..done], other) + jobs[..at].count_of(other)
      }

      if not (0 <= job < @node_count) { return false }
      counts[job] += 1
    }
  }

  counts.all(count => count == 1)
}

// The job that each one's machine does next, if any.
fn Dag.next_jobs(self, machines: [List<Int>]) -> List<Int?> {
  proved require @is_partition(machines)
  claim result.size == @node_count
  claim every jobs in machines {
    every at, job in jobs { result[job] == jobs.get(at + 1) }
  }

  claim if @is_path_cover(machines) {
    every job, next in result {
      if next is some(to) { @has_edge(job, to) }
    }
  }

  var next_jobs = List<Int?>.filled(@node_count, none)
  for done, jobs in machines {
    // The earlier machines' jobs have their next ones.
    invariant every earlier in machines[..done] {
      every at, job in earlier { next_jobs[job] == earlier.get(at + 1) }
    }

    prove every earlier in 0..done {
      every job in machines[earlier] { not jobs.has(job) }
    } by {
      sequences_share_no_node(self, machines, earlier, done)
    }

    proof sequence_repeats_no_node(self, machines, done)
    for at, job in jobs {
      // This machine shares none of those jobs, so it leaves them alone.
      invariant every earlier in machines[..done] {
        every place, other in earlier { next_jobs[other] == earlier.get(place + 1) }
      }

      next_jobs[job] = jobs.get(at + 1)
    }
  }

  next_jobs
}

// The earliest of the cheapest edges from each job to its next, if there's any such edge.
fn Dag.cheapest_edges(self, costs: Costs, next_jobs: [Int?]) -> List<Int?> {
  require costs.fits(self), next_jobs.size == @node_count
  claim result.size == @node_count
  claim every job, chosen in result {
    if chosen is some(edge) {
      @is_best_edge(costs, edge) and @edges[edge].0 == job and next_jobs[job] == @edges[edge].1
    } else {
      next_jobs[job] is not some(next) or not @has_edge(job, next)
    }
  }

  var chosen = List<Int?>.filled(@node_count, none)
  for edge, (from, to) in @edges {
    if next_jobs[from] != to { continue }
    if chosen[from] is not some(best) or costs.edges[edge] < costs.edges[best] {
      chosen[from] = edge
    }
  }

  chosen
}

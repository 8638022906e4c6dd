// Checks a proposal, and makes a plan of it.
//
// min_cost_flow isn't proved, so nothing rules out the panics in this file. They're all that keeps
// a wrong plan from the caller, and the claims of cheapest_plan are proved from them.

part of chains

fn Dag.checked_plan(self, costs: Costs, mode: Mode, limit: Int, take proposal: Proposal) -> Plan {
  proved require proposal.routes.passing.size == @node_count
  claim result.job_count == @node_count and result.machines.size <= limit
  claim @is_plan(mode, result.machines, result.all_routes()) and first_nodes_ascend(result.machines)
  claim result.has_exact_costs(costs)
  claim @passes_check(costs, mode, result.prices, limit, result.total)
  claim @none_is_better(costs, mode, limit, result)

  Proposal { routes, prices, tie_prices } = take proposal
  machines = @link_up(@previous_along(routes))
  if machines.size > limit { panic("the proposed plan has too many machines") }

  machine_costs = machines.map(jobs => @checked_cost(costs, mode, jobs, routes))
  total = machine_costs.sum()
  if total != @checked_floor(costs, mode, prices, limit) {
    panic("the proposed plan isn't the cheapest")
  }

  // With a positive fee, the floor is higher for fewer machines.
  if tie_prices.fee <= 0 or total != @checked_floor(costs, mode, tie_prices, machines.size) {
    panic("the proposed plan has a machine that saves nothing")
  }

  proof check_rules_out_cheaper_plans(self, costs, mode, prices, limit, total)
  proof check_rules_out_cheaper_plans(self, costs, mode, tie_prices, machines.size, total)
  Plan { job_count: @node_count, machines, machine_costs, total, prices, routes }
}

// Returns the job whose route leads to each one, if any.
fn Dag.previous_along(self, routes: Routes) -> List<Int?> {
  claim @are_links(result)

  var previous_jobs = List<Int?>.filled(@node_count, none)
  for job in 0..@node_count {
    invariant every link in previous_jobs {
      if link is some(before) { before < job }
    }

    edge = routes.after(job).last() else continue
    next = @edges[edge].1
    if @ranks[next] <= @ranks[job] { panic("the proposed route leads backward") }
    previous_jobs[next] = job
  }

  previous_jobs
}

// What one machine pays, once it's been checked that its routes take it from each job to the next.
fn Dag.checked_cost(self, costs: Costs, mode: Mode, jobs: [Int], routes: Routes) -> i128 {
  claim @is_run(mode, jobs, routes.listed())
  claim result == costs.of_machine(jobs, routes.listed())

  last = jobs[jobs.size - 1]
  if not routes.after(last).is_empty() { panic("the proposed machine goes on after its last job") }

  var cost = i128(costs.start(jobs[0])) + costs.end(last)
  for at in 1..jobs.size {
    invariant cost
      == costs.of_start(jobs[0])
        + costs.of_end(last)
        + costs.of_travel(jobs[..at - 1], routes.listed())
    invariant every done in 1..at {
      0 <= jobs[done - 1] < routes.passing.size
        and @is_route(mode, jobs[done - 1], jobs[done], routes.listed()[jobs[done - 1]])
    }

    cost += @checked_route_cost(costs, mode, jobs[at - 1], jobs[at], routes.after(jobs[at - 1]))
  }

  cost
}

fn Dag.checked_route_cost(
  self,
  costs: Costs,
  mode: Mode,
  from: Int,
  to: Int,
  route: [Int],
) -> i128 {
  claim @is_route(mode, from, to, route) and result == costs.of_route(route)

  var cost: i128 = 0, node = from
  for at, edge in route {
    invariant if at == 0 { node == from } else { @is_route(:ordinary, from, node, route[..at]) }

    if @edges[edge].0 != node { panic("the proposed route has a gap") }
    node = @edges[edge].1
    cost += costs.edges[edge]
  }

  if route.is_empty() or node != to { panic("the proposed route doesn't lead to the next job") }
  if mode == :strict and route.size > 1 { panic("the proposed route isn't direct") }
  cost
}

// The floor under the plans with at most `limit` machines, once the prices have been checked.
fn Dag.checked_floor(self, costs: Costs, mode: Mode, prices: Prices, limit: Int) -> i128 {
  require costs.fits(self), prices.arriving.size == @node_count, prices.leaving.size == @node_count
  claim @passes_check(costs, mode, prices, limit, result)

  Prices { arriving, leaving, fee } = prices
  if fee < 0 { panic("the proposed fee is negative") }
  for edge, (from, to) in @edges {
    if arriving[to] - leaving[from] > costs.edges[edge] {
      panic("the proposed prices miss a cheap edge")
    }
  }

  var floor = -fee * limit
  for job in 0..@node_count {
    invariant floor == range_list(0, job).sum(done => prices.share(costs, done)) - fee * limit

    if mode == :ordinary and leaving[job] > arriving[job] {
      panic("the proposed prices miss a cheap pass")
    }

    floor += min(arriving[job], fee + costs.start(job)) - max(leaving[job], -i128(costs.end(job)))
  }

  floor
}

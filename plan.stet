// The cheapest plan, in which each node is a job that one of the machines has to do.

part of chains

pub type Plan {
  pub readonly job_count: Size,
  // Each machine's jobs. The machines are in ascending order of their first jobs.
  pub readonly machines: List<List<Int>>,
  // What each of those machines pays, and what they all do.
  pub readonly machine_costs: List<i128>,
  pub readonly total: i128,
  // The evidence that no allowed plan is cheaper.
  pub readonly prices: Prices,
  routes: Routes,
}
  claim @routes.passing.size == @job_count

// The edges that a job's machine travels to its next job, by their positions in the graph's list.
// There are none after a machine's last job. Each call takes time in proportion to its answer.
pub fn Plan.route_after(self, job: Int) -> List<Int> {
  require 0 <= job < @job_count
  claim result == @all_routes()[job]
  claim never panics
  claim terminates

  @routes.after(job)
}

// The route after each job.
pub spec fn Plan.all_routes(self) -> [List<Int>] { @routes.listed() }

// Why a plan was refused: it takes more machines than are available.
pub data TooFewMachines { needed: Int, evidence: Obstacle }

// What shows that fewer machines won't do, in the ordinary mode or in the stricter one.
pub type Obstacle = unordered(List<Int>) | bottleneck(Bottleneck)

TooFewMachines is Shown {
  fn text(self) -> Text {
    "too few machines are available, since the jobs need {@needed}"
  }
}

// Whether the evidence is the mode's own kind, and shows that just this many machines are needed.
pub spec fn Dag.is_need(self, mode: Mode, need: TooFewMachines) -> Bool {
  match need.evidence {
    :unordered(nodes) => mode == :ordinary and @is_unordered(nodes) and need.needed == nodes.size
    :bottleneck(bottleneck) => {
      mode == :strict
        and @is_bottleneck(bottleneck)
        and need.needed == bottleneck.nodes.size - bottleneck.predecessors.size
    }
  }
}

// Finds the cheapest plan with at most the `available` machines, and of those, one with the fewest.
// If that's left out, it's the fewest that can do the jobs. Each machine pays the start cost of its
// first job, the end cost of its last, and each edge that it travels in between.
pub fn Dag.cheapest_plan(self, costs: Costs, mode: Mode = :ordinary, available: Int? = none) -> Plan
    fails TooFewMachines {
  require costs.fits(self)
  claim if succeeds { result.job_count == @node_count }
  claim if succeeds {
    @is_plan(mode, result.machines, result.all_routes()) and first_nodes_ascend(result.machines)
  }

  claim if succeeds {
    result.total == costs.of_plan(result.machines, result.all_routes())
      and result.machine_costs.size == result.machines.size
      and every at, jobs in result.machines {
        result.machine_costs[at] == costs.of_machine(jobs, result.all_routes())
      }
  }

  // It never uses more machines than there are, and by default no plan has fewer.
  claim if succeeds and available is some(count) { result.machines.size <= count }
  claim if succeeds and available is none {
    every machines: List<List<Int>> {
      every routes: List<List<Int>> {
        if @is_plan(mode, machines, routes) { machines.size >= result.machines.size }
      }
    }
  }

  // No allowed plan is cheaper, or as cheap with fewer machines, and the evidence passes the check.
  claim if succeeds {
    every machines: List<List<Int>> {
      every routes: List<List<Int>> {
        if @is_plan(mode, machines, routes)
            and machines.size <= (available else result.machines.size) {
          costs.of_plan(machines, routes) > result.total
            or (costs.of_plan(machines, routes) == result.total
              and machines.size >= result.machines.size)
        }
      }
    }
  }

  claim if succeeds {
    @passes_check(costs, mode, result.prices, available else result.machines.size, result.total)
  }

  // It's only refused if no plan has so few machines, and the number that it asks for is enough.
  claim if fails error {
    available is some(count) and count < error.needed and @is_need(mode, error)
  }

  claim if fails error {
    every machines: List<List<Int>> {
      every routes: List<List<Int>> {
        if @is_plan(mode, machines, routes) { machines.size >= error.needed }
      }
    }
  }

  claim if fails error {
    error.needed
      == if mode == :strict { @fewest_paths().paths.size } else { @fewest_chains().chains.size }
  }

  need = @need(mode)
  limit = available else need.needed
  if limit < need.needed { fail need }

  Proposal { routes, prices, tie_prices } = @propose(costs, mode, limit)
  machines = @link_up(@previous_along(routes))
  if machines.size > limit { panic("the proposed plan has too many machines") }

  var machine_costs = List<i128>(), total: i128 = 0
  for at, jobs in machines {
    invariant machine_costs.size == at and total == costs.of_plan(machines[..at], routes.listed())
    invariant every done, run in machines[..at] {
      @is_run(mode, run, routes.listed())
        and machine_costs[done] == costs.of_machine(run, routes.listed())
    }

    cost = @checked_cost(costs, mode, jobs, routes)
    machine_costs.push(cost)
    total += cost
  }

  // If no number was given, the plan has just as many machines as the limit.
  proof obstacle_holds(self, mode, need, machines, routes.listed())
  if total != @checked_floor(costs, mode, prices, limit) {
    panic("the proposed plan isn't the cheapest")
  }

  // With a positive fee, the floor is higher for fewer machines.
  if tie_prices.fee <= 0 or total != @checked_floor(costs, mode, tie_prices, machines.size) {
    panic("the proposed plan has a machine that saves nothing")
  }

  proof check_rules_out_cheaper_plans(self, costs, mode, prices, limit, total)
  proof check_rules_out_cheaper_plans(self, costs, mode, tie_prices, machines.size, total)
  Plan { job_count: @node_count, machines, machine_costs, total, prices, routes }
}

// The fewest machines that can do the jobs, as a refusal of any fewer.
fn Dag.need(self, mode: Mode) -> TooFewMachines {
  claim @is_need(mode, result)
  claim result.needed
    == if mode == :strict { @fewest_paths().paths.size } else { @fewest_chains().chains.size }
  claim every machines: List<List<Int>> {
    every routes: List<List<Int>> {
      if @is_plan(mode, machines, routes) { machines.size >= result.needed }
    }
  } by {
    obstacle_holds(self, mode, result, machines, routes)
  }

  match mode {
    :ordinary => {
      cover = @fewest_chains()
      TooFewMachines { needed: cover.chains.size, evidence: :unordered(cover.unordered) }
    }
    :strict => {
      cover = @fewest_paths()
      TooFewMachines { needed: cover.paths.size, evidence: :bottleneck(cover.bottleneck) }
    }
  }
}

// Returns the job whose route leads to each one, if any.
fn Dag.previous_along(self, routes: Routes) -> List<Int?> {
  claim @are_links(result)

  var previous_jobs = List<Int?>.filled(@node_count, none)
  for job in 0..@node_count {
    invariant every link in previous_jobs {
      if link is some(before) { before < job }
    }

    edge = routes.after(job).last() else continue
    next = @edges[edge].1
    if @ranks[next] <= @ranks[job] { panic("the proposed route leads backward") }
    previous_jobs[next] = job
  }

  previous_jobs
}

// What one machine pays, once it's been checked that its routes take it from each job to the next.
fn Dag.checked_cost(self, costs: Costs, mode: Mode, jobs: [Int], routes: Routes) -> i128 {
  claim @is_run(mode, jobs, routes.listed())
  claim result == costs.of_machine(jobs, routes.listed())

  last = jobs[jobs.size - 1]
  if not routes.after(last).is_empty() { panic("the proposed machine goes on after its last job") }

  var cost = i128(costs.start(jobs[0])) + costs.end(last)
  for at in 1..jobs.size {
    invariant cost
      == costs.of_start(jobs[0])
        + costs.of_end(last)
        + costs.of_travel(jobs[..at - 1], routes.listed())
    invariant every done in 1..at {
      0 <= jobs[done - 1] < routes.passing.size
        and @is_route(mode, jobs[done - 1], jobs[done], routes.listed()[jobs[done - 1]])
    }

    cost += @checked_route_cost(costs, mode, jobs[at - 1], jobs[at], routes.after(jobs[at - 1]))
  }

  cost
}

fn Dag.checked_route_cost(
  self,
  costs: Costs,
  mode: Mode,
  from: Int,
  to: Int,
  route: [Int],
) -> i128 {
  claim @is_route(mode, from, to, route) and result == costs.of_route(route)

  var cost: i128 = 0, node = from
  for at, edge in route {
    invariant if at == 0 { node == from } else { @is_route(:ordinary, from, node, route[..at]) }

    if @edges[edge].0 != node { panic("the proposed route has a gap") }
    node = @edges[edge].1
    cost += costs.edges[edge]
  }

  if route.is_empty() or node != to { panic("the proposed route doesn't lead to the next job") }
  if mode == :strict and route.size > 1 { panic("the proposed route isn't direct") }
  cost
}

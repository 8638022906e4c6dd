// The cheapest plan, in which each node is a job that one of the machines has to do.

part of chains

pub type Plan {
  pub readonly job_count: Size,
  // Each machine's jobs. The machines are in ascending order of their first jobs.
  pub readonly machines: List<List<Int>>,
  // What each of those machines pays, and what they all do.
  pub readonly machine_costs: List<i128>,
  pub readonly total: i128,
  // The evidence that no allowed plan is cheaper.
  pub readonly prices: Prices,
  routes: Routes,
}
  claim @routes.passing.size == @job_count

// The edges that a job's machine travels to its next job, by their positions in the graph's list.
// There are none after a machine's last job. Each call takes time in proportion to its answer.
pub fn Plan.route_after(self, job: Int) -> List<Int> {
  require 0 <= job < @job_count
  claim result == @all_routes()[job]
  claim never panics
  claim terminates

  @routes.after(job)
}

// The route after each job.
pub spec fn Plan.all_routes(self) -> [List<Int>] { @routes.listed() }

// Whether each machine's cost, and the total, are what's paid.
pub spec fn Plan.has_exact_costs(self, costs: Costs) -> Bool {
  @total == costs.of_plan(@machines, @all_routes())
    and @machine_costs.size == @machines.size
    and every at, jobs in @machines { @machine_costs[at] == costs.of_machine(jobs, @all_routes()) }
}

// Whether every plan has at least this many machines.
pub spec fn Dag.needs_at_least(self, mode: Mode, count: Int) -> Bool {
  every machines: List<List<Int>> {
    every routes: List<List<Int>> {
      if @is_plan(mode, machines, routes) { machines.size >= count }
    }
  }
}

// Whether no plan with at most `allowed` machines is cheaper than this one, or as cheap with fewer.
pub spec fn Dag.none_is_better(self, costs: Costs, mode: Mode, allowed: Int, plan: Plan) -> Bool {
  every machines: List<List<Int>> {
    every routes: List<List<Int>> {
      if @is_plan(mode, machines, routes) and machines.size <= allowed {
        costs.of_plan(machines, routes) > plan.total
          or (costs.of_plan(machines, routes) == plan.total and machines.size >= plan.machines.size)
      }
    }
  }
}

// Why a plan was refused: it takes more machines than are available.
pub data TooFewMachines { needed: Int, evidence: Obstacle }

// What shows that fewer machines won't do, in the ordinary mode or in the stricter one.
pub type Obstacle = unordered(List<Int>) | bottleneck(Bottleneck)

TooFewMachines is Shown {
  fn text(self) -> Text {
    "too few machines are available, since the jobs need {@needed}"
  }
}

// Whether the evidence is the mode's own kind, and shows that just this many machines are needed.
pub spec fn Dag.is_need(self, mode: Mode, need: TooFewMachines) -> Bool {
  match need.evidence {
    :unordered(nodes) => mode == :ordinary and @is_unordered(nodes) and need.needed == nodes.size
    :bottleneck(bottleneck) => {
      mode == :strict
        and @is_bottleneck(bottleneck)
        and need.needed == bottleneck.nodes.size - bottleneck.predecessors.size
    }
  }
}

// Finds the cheapest plan with at most the `available` machines, and of those, one with the fewest.
// If that's left out, it's the fewest that can do the jobs. Each machine pays the start cost of its
// first job, the end cost of its last, and each edge that it travels in between.
pub fn Dag.cheapest_plan(self, costs: Costs, mode: Mode = :ordinary, available: Int? = none) -> Plan
    fails TooFewMachines {
  require costs.fits(self)

  // It's a real plan, at its stated costs.
  claim if succeeds {
    result.job_count == @node_count
      and @is_plan(mode, result.machines, result.all_routes())
      and first_nodes_ascend(result.machines)
      and result.has_exact_costs(costs)
  }

  // It never uses more machines than there are, and by default no plan has fewer.
  claim if succeeds and available is some(count) { result.machines.size <= count }
  claim if succeeds and available is none { @needs_at_least(mode, result.machines.size) }

  // No allowed plan is better, and the evidence passes the check.
  claim if succeeds {
    @none_is_better(costs, mode, available else result.machines.size, result)
  }

  claim if succeeds {
    @passes_check(costs, mode, result.prices, available else result.machines.size, result.total)
  }

  // It's only refused if no plan has so few machines, and the number that it asks for is enough.
  claim if fails error {
    available is some(count)
      and count < error.needed
      and @is_need(mode, error)
      and @needs_at_least(mode, error.needed)
      and error.needed
        == if mode == :strict { @fewest_paths().paths.size } else { @fewest_chains().chains.size }
  }

  need = @need(mode)
  limit = available else need.needed
  if limit < need.needed { fail need }

  plan = @checked_plan(costs, mode, limit, @propose(costs, mode, limit))

  // If no number was given, the plan has just as many machines as the limit.
  proof obstacle_holds(self, mode, need, plan.machines, plan.all_routes())
  plan
}

// The fewest machines that can do the jobs, as a refusal of any fewer.
fn Dag.need(self, mode: Mode) -> TooFewMachines {
  claim @is_need(mode, result)
  claim result.needed
    == if mode == :strict { @fewest_paths().paths.size } else { @fewest_chains().chains.size }
  claim @needs_at_least(mode, result.needed) by { obstacle_holds_for_all(self, mode, result) }

  match mode {
    :ordinary => {
      cover = @fewest_chains()
      TooFewMachines { needed: cover.chains.size, evidence: :unordered(cover.unordered) }
    }
    :strict => {
      cover = @fewest_paths()
      TooFewMachines { needed: cover.paths.size, evidence: :bottleneck(cover.bottleneck) }
    }
  }
}

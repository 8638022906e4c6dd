// The evidence that a plan is the cheapest. README.md has the check, with a worked example.

part of chains

// What a machine is worth as it arrives at each job and as it leaves, and a fee for using one at
// all. If no move costs less than the machine gains in worth, they put a floor under every plan.
pub data Prices { arriving: List<i128>, leaving: List<i128>, fee: i128 }

// The check in README.md, for a plan that costs `total` where `allowed` machines may be used.
pub spec fn Dag.passes_check(
  self,
  costs: Costs,
  mode: Mode,
  prices: Prices,
  allowed: Int,
  total: Int,
) -> Bool {
  @are_sound(costs, mode, prices) and total == prices.floor(costs, allowed)
}

// Whether the fee isn't negative, and no edge or pass costs less than a machine gains by it.
pub spec fn Dag.are_sound(self, costs: Costs, mode: Mode, prices: Prices) -> Bool {
  Prices { arriving, leaving, fee } = prices
  costs.edges.size == @edges.size
    and arriving.size == @node_count
    and leaving.size == @node_count
    and fee >= 0
    and (every edge, (from, to) in @edges { costs.edges[edge] >= arriving[to] - leaving[from] })
    and (mode == :strict or every job in 0..@node_count { arriving[job] >= leaving[job] })
}

pub spec fn Prices.floor(self, costs: Costs, allowed: Int) -> Int {
  range_list(0, @arriving.size).sum(job => @share(costs, job)) - @fee * allowed
}

pub spec fn Prices.share(self, costs: Costs, job: Int) -> Int {
  min(@arriving.get(job) else 0, costs.of_start(job) + @fee)
    + min(-(@leaving.get(job) else 0), costs.of_end(job))
}

// Whoever made the prices, no allowed plan costs less than a total that passes the check. So a plan
// can't pass it if another is cheaper.
pub proof fn check_rules_out_cheaper_plans(
  dag: Dag,
  costs: Costs,
  mode: Mode,
  prices: Prices,
  allowed: Int,
  total: Int,
) {
  require dag.passes_check(costs, mode, prices, allowed, total)
  claim every machines: List<List<Int>> {
    every routes: List<List<Int>> {
      if dag.is_plan(mode, machines, routes) and machines.size <= allowed {
        costs.of_plan(machines, routes)
          >= total + if machines.size < allowed { prices.fee } else { 0 }
      }
    }
  } by {
    plan_is_above_floor(dag, costs, mode, prices, machines, routes)
  }
}

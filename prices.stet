// The evidence that a plan is the cheapest. README.md has the check, with a worked example.

part of chains

// What a machine is worth as it arrives at each job and as it leaves, and a fee for using one at
// all. If no move costs less than the machine gains in worth, they put a floor under every plan.
pub data Prices { arriving: List<i128>, leaving: List<i128>, fee: i128 }

// The floor under the plans with at most `limit` machines, once the prices have been checked.
fn Dag.checked_floor(self, costs: Costs, mode: Mode, prices: Prices, limit: Int) -> i128 {
  Prices { arriving, leaving, fee } = prices
  if fee < 0 { panic("the solver's fee is negative") }
  for edge, (from, to) in @edges {
    if arriving[to] - leaving[from] > costs.edges[edge] { panic("the solver missed a cheap edge") }
  }

  var floor = -fee * limit
  for job in 0..@node_count {
    if mode == :ordinary and leaving[job] > arriving[job] {
      panic("the solver missed a cheap pass")
    }

    floor += min(arriving[job], fee + costs.start(job)) - max(leaving[job], -i128(costs.end(job)))
  }

  floor
}

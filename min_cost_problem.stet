// Turns the search for a plan into a problem for min_cost_flow, in which the machines are the flow.
//
// Each job takes one machine from its entrance, and puts one at its exit. Only one machine can go
// from the depot to a job, or back from it, so that's the one that does the job. In the ordinary
// mode, others can pass from its entrance to its exit.
//
//     depot's exit -> entrance -> exit -> depot's entrance
//                        ^         |
//                      edges     edges
//
// Each arc has twice the real cost, and a machine that stays at the depot gains 1. Costs are whole
// numbers, and each extra machine saves no more than the one before it did. So that gain only
// breaks ties, in favor of fewer machines.

part of chains

// An answer that hasn't been checked. The prices should show that no plan within the limit is
// cheaper, and the tie prices that every plan with fewer machines is dearer.
type Proposal { routes: Routes, prices: Prices, tie_prices: Prices }

// Finds the cheapest routes for at most `limit` machines, which has to be enough.
fn Dag.propose(self, costs: Costs, mode: Mode, limit: Int) -> Proposal {
  problem = MinCostProblem.new(self, costs, mode, limit)
  Optimum { flows, prices } = min_cost_flow.cheapest_flow(problem.supplies, problem.arcs)
  Proposal {
    routes: @routes_from_flows(problem.on_edges(flows), problem.passing(flows)),
    prices: problem.halved(prices, :floor),
    tie_prices: problem.halved(prices, :ceiling),
  }
}

type MinCostProblem {
  dag: read Dag,
  supplies: List<Int>,
  // Their order decides which of several equally cheap plans is found.
  arcs: List<Arc> = [],
  // Where the arcs for the edges begin, and those that pass the jobs, if the mode has any.
  first_edge_arc: Int = 0,
  first_passing_arc: Int? = none,
}

// min_cost_flow needs the vertices in topological order, so the depot's exit comes first, and each
// job's vertices are one higher than they are for max_flow.
const depot_exit: u32 = 0

fn MinCostProblem.entrance(self, job: Int) -> u32 { u32(@dag.entrance(job) + 1) }
fn MinCostProblem.exit(self, job: Int) -> u32 { u32(@dag.exit(job) + 1) }
fn MinCostProblem.depot_entrance(self) -> u32 { u32(2 * @dag.node_count + 1) }

fn MinCostProblem.new(dag: Dag, costs: Costs, mode: Mode, limit: Int) -> MinCostProblem {
  var problem = MinCostProblem { dag, supplies: List.filled(2 * dag.node_count + 2, 0) }
  problem.arcs.reserve(dag.edges.size)
  problem.add_edges(costs)
  if mode == :ordinary { problem.add_passes() }
  problem.add_jobs(costs, limit)
  problem.add_machines(limit)
  problem
}

fn MinCostProblem.add_edges(edit self, costs: Costs) {
  @first_edge_arc = @arcs.size
  for edge, (from, to) in @dag.edges {
    @arcs.push(Arc { from: @exit(from), to: @entrance(to), cost: twice(costs.edges[edge]) })
  }
}

fn MinCostProblem.add_passes(edit self) {
  @first_passing_arc = @arcs.size
  for job in 0..@dag.node_count {
    @arcs.push(Arc { from: @entrance(job), to: @exit(job), cost: 0 })
  }
}

fn MinCostProblem.add_jobs(edit self, costs: Costs, limit: Int) {
  // A machine for each job is often close to the answer, if there are that many. If there aren't,
  // and some edges have negative costs, taking the rest away again can take quadratic time.
  guess = u32(limit >= @dag.node_count)
  for job in 0..@dag.node_count {
    @supplies[@entrance(job)] = -1
    @supplies[@exit(job)] = 1
    @arcs.push(depot_arc(depot_exit, @entrance(job), costs.start(job), guess))
    @arcs.push(depot_arc(@exit(job), @depot_entrance(), costs.end(job), guess))
  }
}

fn MinCostProblem.add_machines(edit self, limit: Int) {
  // Any limit above the number of jobs leaves a machine idle, so they all have the same answer.
  machine_count = min(limit, @dag.node_count + 1)
  @supplies[depot_exit] = machine_count
  @supplies[@depot_entrance()] = -machine_count
  @arcs.push(Arc { from: depot_exit, to: @depot_entrance(), cost: -1 })
}

fn twice(cost: Int) -> i128 { 2 * i128(cost) }

fn depot_arc(from: u32, to: u32, cost: Int, guess: u32) -> Arc {
  Arc { from, to, cost: twice(cost), capacity: 1, guess }
}

// How many machines travel each edge.
fn MinCostProblem.on_edges(self, flows: [Int]) -> [Int] {
  flows[@first_edge_arc..][..@dag.edges.size]
}

// How many machines pass each job without doing it.
fn MinCostProblem.passing(self, flows: [Int]) -> List<Int> {
  first = @first_passing_arc else return List.filled(@dag.node_count, 0)
  flows[first..][..@dag.node_count].list()
}

// Turns the vertices' prices into ones for the real costs. Either way of rounding keeps each even
// difference exact. An idle machine's gain becomes a fee of 0 one way, and of 1 the other.
fn MinCostProblem.halved(self, prices: [i128], rounding: Round) -> Prices {
  base = prices[@depot_entrance()]

  // Half of an i128 always fits in one.
  halves = prices.map(price => (price - base).div_round(2, rounding) else never)
  Prices {
    arriving: List.filled_by(@dag.node_count, job => halves[@entrance(job)]),
    leaving: List.filled_by(@dag.node_count, job => halves[@exit(job)]),
    fee: halves[depot_exit],
  }
}

// Turns the search for a plan into a minimum cost flow problem, in which the machines are the flow.
//
// Each job takes one machine from its way in, and puts one on its way out. Only one machine can go
// from the depot to a job, or back from it, so that's the one that does the job. In the ordinary
// mode, others can pass from its way in to its way out.
//
//     depot out -> way in -> way out -> depot in
//                    ^          |
//                  edges      edges

part of chains

// The vertices are in topological order, as min_cost_flow needs.
const depot_out: u32 = 0

fn Dag.way_in(self, job: Int) -> u32 { u32(@entrance(job) + 1) }
fn Dag.way_out(self, job: Int) -> u32 { u32(@exit(job) + 1) }
fn Dag.depot_in(self) -> u32 { u32(2 * @node_count + 1) }

// min_cost_flow's answer, which hasn't been checked. The prices show that no plan within the limit
// is cheaper, and the tie prices that every plan with fewer machines is dearer.
type Proposal { routes: Routes, prices: Prices, tie_prices: Prices }

// Finds the cheapest routes for at most `limit` machines, which has to be enough.
//
// min_cost_flow is given twice each cost, and gains 1 for each machine that stays at the depot.
// Costs are whole numbers, and each extra machine saves no more than the one before it did. So that
// gain only breaks ties, in favor of fewer machines.
fn Dag.propose(self, costs: Costs, mode: Mode, limit: Int) -> Proposal {
  var arcs = List.filled_by(@edges.size, edge => {
    (from, to) = @edges[edge]
    Arc { from: @way_out(from), to: @way_in(to), cost: twice(costs.edges[edge]) }
  })

  if mode == :ordinary {
    for job in 0..@node_count {
      arcs.push(Arc { from: @way_in(job), to: @way_out(job), cost: 0 })
    }
  }

  // A machine for each job is often close to the answer, if there are that many. If there aren't,
  // and some edges have negative costs, taking the rest away again can take quadratic time.
  guess = u32(limit >= @node_count)
  var supplies = List.filled(2 * @node_count + 2, 0)
  for job in 0..@node_count {
    supplies[@way_in(job)] = -1
    supplies[@way_out(job)] = 1
    arcs.push(depot_arc(depot_out, @way_in(job), costs.start(job), guess))
    arcs.push(depot_arc(@way_out(job), @depot_in(), costs.end(job), guess))
  }

  // Any limit above the number of jobs leaves a machine idle, so they all have the same answer.
  machine_count = min(limit, @node_count + 1)
  supplies[depot_out] = machine_count
  supplies[@depot_in()] = -machine_count
  arcs.push(Arc { from: depot_out, to: @depot_in(), cost: -1 })

  min_cost_flow.Optimum { flows, prices } = min_cost_flow.cheapest_flow(supplies, arcs)
  passing = match mode {
    :ordinary => flows[@edges.size..@edges.size + @node_count].list()
    :strict => List.filled(@node_count, 0)
  }

  Proposal {
    routes: @routes_of(flows[..@edges.size], passing),
    prices: @halved(prices, :floor),
    tie_prices: @halved(prices, :ceiling),
  }
}

// Turns min_cost_flow's prices into ones for the real costs. Either way of rounding keeps each even
// difference exact. An idle machine's gain becomes a fee of 0 one way, and of 1 the other.
fn Dag.halved(self, prices: [i128], rounding: Round) -> Prices {
  halves = prices.map(price => {
    (price - prices[@depot_in()]).div_round(2, rounding) else panic("a half fits")
  })

  Prices {
    arriving: List.filled_by(@node_count, job => halves[@way_in(job)]),
    leaving: List.filled_by(@node_count, job => halves[@way_out(job)]),
    fee: halves[depot_out],
  }
}

fn twice(cost: Int) -> i128 { 2 * i128(cost) }

fn depot_arc(from: u32, to: u32, cost: Int, guess: u32) -> Arc {
  Arc { from, to, cost: twice(cost), capacity: 1, guess }
}

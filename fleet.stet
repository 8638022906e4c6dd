// Turns the search for a plan into a minimum cost flow problem, in which the machines are the flow.
//
// One machine has to get to the start of each job, and one leaves its end. Those are apart from the
// vertices that the edges join, so a machine can only go from or to the depot by way of a job that
// it does itself.
//
//     depot out -> job start <- way in -> way out <- job end -> depot in
//                                 ^           |
//                               edges       edges

part of chains

// The depot's two vertices come first, and then four for each job.
const depot_out: u32 = 0
const depot_in: u32 = 1

fn job_start(job: Int) -> u32 { u32(4 * job + 2) }
fn job_end(job: Int) -> u32 { u32(4 * job + 3) }
fn way_in(job: Int) -> u32 { u32(4 * job + 4) }
fn way_out(job: Int) -> u32 { u32(4 * job + 5) }

// The solver's answer, which hasn't been checked. The prices show that no plan within the limit is
// cheaper, and the tie prices that every plan with fewer machines is dearer.
type Proposal { routes: Routes, prices: Prices, tie_prices: Prices }

// Finds the cheapest routes for at most `limit` machines, which has to be enough.
//
// The solver is given twice each cost, and gains 1 for each machine that stays at the depot. Costs
// are whole numbers, and each extra machine saves no more than the one before it did. So that gain
// only breaks ties, in favor of fewer machines.
fn Dag.propose(self, costs: Costs, mode: Mode, limit: Int) -> Proposal {
  var arcs = List.filled_by(@edges.size, edge => {
    Arc {
      from: way_out(@edges[edge].0),
      to: way_in(@edges[edge].1),
      cost: twice(costs.edges[edge]),
    }
  })

  if mode == :ordinary {
    for job in 0..@node_count {
      arcs.push(Arc { from: way_in(job), to: way_out(job), cost: 0 })
    }
  }

  // The solver starts from a machine for each job, which is far quicker than starting from none.
  var start = List<Load>()
  for job in 0..@node_count {
    arcs.push(Arc { from: way_in(job), to: job_start(job), cost: 0 })
    arcs.push(Arc { from: job_end(job), to: way_out(job), cost: 0 })
    start.push(add_load(edit arcs, depot_out, job_start(job), twice(costs.start(job)), 1))
    start.push(add_load(edit arcs, job_end(job), depot_in, twice(costs.end(job)), 1))
  }

  if limit >= @node_count {
    // No plan could use another machine, so this one is always idle.
    start.insert(0, add_load(edit arcs, depot_out, depot_in, -1, 1))
  } else {
    // Those beyond the limit are borrowed, for more than any machine could save.
    arcs.push(Arc { from: depot_out, to: depot_in, cost: -1 })
    penalty = arcs.sum(arc => arc.cost.abs()) + 1
    start.insert(0, add_load(edit arcs, depot_in, depot_out, penalty, @node_count - limit))
  }

  simplex.Optimum { flows, prices } = simplex.cheapest_flow(4 * @node_count + 2, arcs, start)
  passing = match mode {
    :ordinary => flows[@edges.size..@edges.size + @node_count].list()
    :strict => List.filled(@node_count, 0)
  }

  Proposal {
    routes: @routes_of(flows[..@edges.size], passing),
    prices: @halved(prices, :floor),
    tie_prices: @halved(prices, :ceiling),
  }
}

// Turns the solver's prices into ones for the real costs. Either way of rounding keeps each even
// difference exact. An idle machine's gain becomes a fee of 0 one way, and of 1 the other.
fn Dag.halved(self, prices: [i128], rounding: Round) -> Prices {
  halves = prices.map(price => {
    (price - prices[depot_in]).div_round(2, rounding) else panic("a half fits")
  })

  Prices {
    arriving: List.filled_by(@node_count, job => halves[way_in(job)]),
    leaving: List.filled_by(@node_count, job => halves[way_out(job)]),
    fee: halves[depot_out],
  }
}

fn twice(cost: Int) -> i128 { 2 * i128(cost) }

// Adds an arc, and returns a load on it.
fn add_load(edit arcs: List<Arc>, from: u32, to: u32, cost: i128, amount: Int) -> Load {
  arcs.push(Arc { from, to, cost })
  Load { arc: arcs.size - 1, amount }
}

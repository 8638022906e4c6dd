import graph

test "two loads swap their destinations" {
  arcs = [
    Arc { from: 0, to: 2, cost: 1 },
    Arc { from: 0, to: 3, cost: 2 },
    Arc { from: 1, to: 2, cost: 2 },
    Arc { from: 1, to: 3, cost: 10 },
  ]

  start = [Load { arc: 0, amount: 5 }, Load { arc: 3, amount: 3 }]
  expect cheapest_flow(4, arcs, start).flows == [2, 3, 3, 0]
}

expect cheapest_flow(0, [], []).flows.is_empty()

data Problem { vertex_count: Size, arcs: List<Arc>, start: List<Load> }

// An acyclic network, whose starting flow is on a forest. A narrow range of costs makes many ties.
fn random_problem(edit rng: random.Rng, lowest_cost: Int) -> Problem {
  var problem = Problem { vertex_count: rng.between(2, 30), arcs: [], start: [] }
  highest_cost = if rng.below(2) == 0 { 2 } else { 1000 }
  for at in 1..problem.vertex_count + rng.below(100) {
    is_first = at < problem.vertex_count
    to = if is_first { at } else { rng.between(1, problem.vertex_count - 1) }
    if is_first and rng.below(3) > 0 {
      problem.start.push(Load { arc: problem.arcs.size, amount: rng.between(1, 3) })
    }

    cost = rng.between(lowest_cost, highest_cost)
    problem.arcs.push(Arc { from: u32(rng.below(to)), to: u32(to), cost })
  }

  problem
}

// How much the starting flow takes from each vertex.
fn Problem.supplies(self) -> List<Int> {
  var supplies = List.filled(@vertex_count, 0)
  for Load { arc, amount } in @start {
    supplies[@arcs[arc].from] += amount
    supplies[@arcs[arc].to] -= amount
  }

  supplies
}

test "the flow has the same supplies, and its prices show that it's cheapest" (seed: u32) {
  var rng = random.new(seed)
  problem = random_problem(edit rng, -2)
  Optimum { flows, prices } = cheapest_flow(problem.vertex_count, problem.arcs, problem.start)

  var left = problem.supplies()
  for at, Arc { from, to, cost } in problem.arcs {
    expect flows[at] >= 0 and cost >= prices[to] - prices[from]
    expect flows[at] == 0 or cost == prices[to] - prices[from]
    left[from] -= flows[at]
    left[to] += flows[at]
  }

  expect left.all(supply => supply == 0)
}

test "it costs as much as the graph package's flow does" (seed: u32) {
  var rng = random.new(seed)
  problem = random_problem(edit rng, 0)
  (source, sink) = (problem.vertex_count, problem.vertex_count + 1)
  var edges = problem.arcs.map(arc => (Int(arc.from), Int(arc.to)))
  var costs = problem.arcs.map(arc => u32(arc.cost)), capacities = edges.map(_ => u32(1000))
  for vertex, supply in problem.supplies() {
    edges.push(if supply > 0 { (source, vertex) } else { (vertex, sink) })
    costs.push(0)
    capacities.push(u32(supply.abs()))
  }

  network = graph.Network.from_edges(sink + 1, edges) else panic("a small network")
  expected = network.min_cost_flow(source, sink, capacities, costs, 1000).cost(costs)

  var total = 0
  for arc, flow in cheapest_flow(problem.vertex_count, problem.arcs, problem.start).flows {
    total += flow * costs[arc]
  }

  expect total == expected
}

// A slip in breaking ties would only make the solver go round in circles on a rare input.
test "a link with no flow points up, after every pivot" (seed: u32) {
  var rng = random.new(seed)
  Problem { vertex_count, arcs, start } = random_problem(edit rng, -2)
  var solver = Solver.new(vertex_count, arcs)
  for load in start { solver.add_leaf(arcs[load.arc], load) }
  while solver.next_shortcut() is some(arc) {
    solver.pivot(arcs[arc], arc)
    expect solver.links.all(link => link.flow > 0 or link.points_up)
  }
}

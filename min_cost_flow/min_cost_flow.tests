import graph
import random

test "two loads swap their destinations" {
  arcs = [
    Arc { from: 0, to: 2, cost: 1, guess: 5 },
    Arc { from: 0, to: 3, cost: 2 },
    Arc { from: 1, to: 2, cost: 2 },
    Arc { from: 1, to: 3, cost: 10, guess: 3 },
  ]

  expect cheapest_flow([5, 3, -5, -3], arcs).flows == [2, 3, 3, 0]
}

test "what a cheap arc can't take goes by a dear one, however dear" {
  dear = Arc { from: 0, to: 1, cost: each(i128(2), i128(1) << 64) }
  arcs = [dear, Arc { from: 0, to: 1, cost: 1, capacity: 2 }, Arc { ..dear, cost: dear.cost + 1 }]
  expect cheapest_flow([5, -5], arcs).flows == [3, 2, 0]
}

expect cheapest_flow([], []).flows.is_empty()

data Problem { supplies: List<Int>, arcs: List<Arc> }

// An acyclic network, with supplies that some flow meets. A narrow range of costs makes many ties.
fn random_problem(edit rng: random.Rng, lowest_cost: Int) -> Problem {
  var supplies = List.filled(rng.between(2, 30), 0), arcs = List<Arc>()
  highest_cost = if rng.below(2) == 0 { 2 } else { 1000 }
  for _ in 0..rng.below(130) {
    to = rng.between(1, supplies.size - 1)
    (from, cost) = (rng.below(to), rng.between(lowest_cost, highest_cost))
    var arc = Arc { from: u32(from), to: u32(to), cost, guess: u32(rng.below(4) / 3) }
    if rng.below(2) == 0 { arc.capacity = u32(rng.between(1, 3)) }
    arcs.push(arc)

    amount = if rng.below(3) == 0 { min(rng.between(1, 3), arc.capacity) } else { 0 }
    supplies[from] += amount
    supplies[to] -= amount
  }

  Problem { supplies, arcs }
}

test "the flow meets the supplies, and its prices show that it's cheapest" (seed: u32) {
  var rng = random.new(seed)
  problem = random_problem(edit rng, if rng.below(2) == 0 { -2 } else { -1000 })
  Optimum { flows, prices } = cheapest_flow(problem.supplies, problem.arcs)

  var left = copy problem.supplies
  for at, Arc { from, to, cost, capacity, .. } in problem.arcs {
    expect 0 <= flows[at] <= capacity
    expect flows[at] == capacity or cost >= prices[to] - prices[from]
    expect flows[at] == 0 or cost <= prices[to] - prices[from]
    left[from] -= flows[at]
    left[to] += flows[at]
  }

  expect left.all(supply => supply == 0)
}

test "the cheapest flow costs as much as the graph package's does" (seed: u32) {
  var rng = random.new(seed)
  Problem { supplies, arcs } = random_problem(edit rng, 0)
  (source, sink) = (supplies.size, supplies.size + 1)
  var edges = arcs.map(arc => (Int(arc.from), Int(arc.to)))
  var costs = arcs.map(arc => u32(arc.cost)), capacities = arcs.map(arc => min(arc.capacity, 1000))
  for vertex, supply in supplies {
    edges.push(if supply > 0 { (source, vertex) } else { (vertex, sink) })
    costs.push(0)
    capacities.push(u32(supply.abs()))
  }

  network = graph.Network.from_edges(sink + 1, edges) else panic("a small network")
  expected = network.min_cost_flow(source, sink, capacities, costs, 1000).cost(costs)

  var total = 0
  for arc, flow in cheapest_flow(supplies, arcs).flows { total += flow * costs[arc] }
  expect total == expected
}

fn Residual.is_within(self, tolerance: Tolerance) -> Bool {
  for vertex in 0..@vertex_count() {
    for link in @firsts[vertex]..@firsts[vertex + 1] {
      if @rooms[link] > 0 and @markup(vertex, link) < -tolerance.amount() { return false }
    }
  }

  true
}

fn Residual.unsent(self) -> Int { @surpluses.sum(surplus => max(surplus, 0)) }

// A later tolerance would hide a slip here, and only a rare input would hang or panic for it.
test "each round makes progress, and keeps within the tolerance" (seed: u32) {
  var rng = random.new(seed)
  Problem { supplies, arcs } = random_problem(edit rng, -1000)
  var network = Residual.new(supplies, arcs, 0)
  tolerance = Tolerance { bits: rng.below(12) }
  network.tighten(tolerance)
  expect network.is_within(tolerance)
  while network.unsent() > 0 {
    before = network.unsent()
    network.advance(tolerance)
    expect network.unsent() < before and network.is_within(tolerance)
    if rng.below(2) == 0 { network.push_to_neighbors(tolerance) }
    expect network.unsent() < before and network.is_within(tolerance)
    network.flip()
  }
}

test "surpluses that share a long path all cross it in one round" {
  arcs = List.filled_by(199, from => Arc { from: u32(from), to: u32(from + 1), cost: 1 })
  var network = Residual.new(List.filled(100, 1) + List.filled(99, 0) + [-100], arcs, 0)
  network.advance(Tolerance { bits: 0 })
  expect network.unsent() == 0
}

test "a hub gives its surplus to its cheapest neighbors all at once" {
  costs: List<i128> = [40, 10, 50, 30, 20]
  arcs = List.filled_by(5, at => Arc { from: 0, to: u32(at + 1), cost: costs[at], capacity: 1 })
  var network = Residual.new([3, 0, 0, 0, 0, 0], arcs, 0), queue = Deque<u32>()
  network.give_all(0, Tolerance { bits: 0 }, edit queue)
  expect network.flows(arcs) == [0, 1, 0, 1, 1] and network.prices[0] == -31
  expect queue.map(vertex => vertex) == [2, 5, 4]
}

import random

test "a supply is taken back from a demand that another can meet" {
  routing = route([1, 1, -1, -1], [(0, 2), (0, 3), (1, 2)])
  expect routing.flows == [0, 1, 1]
  expect routing.leads_to_demand == [false, false, false, false]
}

test "the cut is around the demand that can't be met" {
  routing = route([5, 2, 0, -9, -1], [(1, 2), (2, 3), (0, 4)])
  expect routing.flows[..2] == [2, 2]
  expect routing.leads_to_demand == [false, true, true, true, false]
}

expect route([], []).flows.is_empty()

// The most demand that can be met, according to the graph package's own solver.
fn most_that_can_be_met(balances: [Int], arcs: [(Int, Int)]) -> Int {
  (source, sink) = (balances.size, balances.size + 1)
  var edges = copy arcs, capacities = List.filled(arcs.size, u32.max_value())
  for vertex, balance in balances {
    edges.push(if balance > 0 { (source, vertex) } else { (vertex, sink) })
    capacities.push(u32(balance.abs()))
  }

  network = graph.Network.from_edges(sink + 1, edges) else panic("a small network")
  network.max_flow(source, sink, capacities).total
}

fn check_route(balances: [Int], arcs: [(Int, Int)]) {
  Routing { flows, leads_to_demand } = route(balances.map(balance => i128(balance)), arcs)
  var left = copy balances
  for arc, (from, to) in arcs {
    expect flows[arc] >= 0
    expect leads_to_demand[from] or not leads_to_demand[to]
    expect flows[arc] == 0 or leads_to_demand[from] == leads_to_demand[to]
    left[from] -= Int(flows[arc])
    left[to] += Int(flows[arc])
  }

  var met = 0
  for vertex, balance in balances {
    expect left[vertex] >= min(balance, 0)
    expect if leads_to_demand[vertex] { left[vertex] <= 0 } else { left[vertex] >= 0 }
    met += min(left[vertex], 0) - min(balance, 0)
  }

  expect met == most_that_can_be_met(balances, arcs)
}

test "the flow meets as much demand as the graph package's does, and its cut says why" (seed: u32) {
  var rng = random.new(seed), arcs = List<(Int, Int)>()
  balances = List.filled_by(rng.between(2, 40), _ => rng.between(-9, 9))
  for _ in 0..rng.below(3 * balances.size) {
    to = rng.between(1, balances.size - 1)
    arcs.push((rng.below(to), to))
  }

  check_route(balances, arcs)
}

// Each supply lies between two demands. The first half of the row has a little to spare, and the
// second is a little short, which takes enough rounds to need a spread.
test "spare supply gets to the far end of a long row" {
  size = 600
  supplies = List.filled_by(size, at => 2 * size + min(2 * at, 2 * size - 2 * at))
  demands = List.filled_by(size, at => -2 * size - min(2 * at - 1, 2 * size - 2 * at + 1))
  var arcs = List<(Int, Int)>()
  for at in 0..size {
    arcs.push((at, size + at))
    if at + 1 < size { arcs.push((at, size + at + 1)) }
  }

  check_route(supplies + demands, arcs)
}

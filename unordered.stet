// Sets of nodes of which none reaches another.

part of chains

// Some nodes in ascending order, and their total weight, which may be too large for an Int.
pub data WeightedSet { nodes: List<Int>, weight: i128 }

// Whether these are different nodes of the graph, and none of them reaches another.
pub spec fn Dag.is_unordered(self, nodes: [Int]) -> Bool {
  @is_node_set(nodes) and every from in nodes {
    every to in nodes { not @reaches(from, to) }
  }
}

// The total weight of some nodes. A number that isn't a node weighs nothing.
pub spec fn weight_of(nodes: [Int], weights: [Int]) -> Int {
  nodes.sum(node => weights.get(node) else 0)
}

// Whether every unordered set weighs at most this much.
pub spec fn Dag.none_is_heavier(self, limit: Int, weights: [Int]) -> Bool {
  every nodes: List<Int> {
    if @is_unordered(nodes) { weight_of(nodes, weights) <= limit }
  }
}

// Finds the heaviest set of nodes of which none reaches another, given a weight for each node. A
// node whose weight isn't positive is never chosen.
pub fn Dag.heaviest_unordered(self, weights: [Int]) -> WeightedSet {
  require weights.size == @node_count
  claim @is_unordered(result.nodes)
  claim result.weight == weight_of(result.nodes, weights)
  claim @none_is_heavier(result.weight, weights)
  claim is_ascending(result.nodes)
  claim every node in result.nodes { weights[node] > 0 }
  claim never panics
  claim terminates

  traffic = @least_traffic(weights)
  nodes = @nodes_within(traffic.sides)
  var weight: i128 = 0
  for node in nodes { weight += weights[node] }

  prove weight == @new_machines(weights, traffic.flows) by {
    machines_match_cut(self, weights, traffic, nodes)
  }

  if weight != @machines_needed(weights, traffic.flows) { panic("the solver's set is too light") }
  WeightedSet { nodes, weight }
}

// Whether every edge starts before the set, or ends after it.
fn Dag.is_cut(self, sides: [Side]) -> Bool {
  sides.size == @node_count
    and @edges.all(edge => sides[edge.0] == :before or sides[edge.1] == :after)
}

// Returns the set that the solver proposed, once it's been checked.
fn Dag.nodes_within(self, sides: [Side]) -> List<Int> {
  proved require @is_cut(sides)
  claim @is_unordered(result) and is_ascending(result)
  claim every node, side in sides { result.has(node) == (side == :within) }
  claim never panics

  if not @is_cut(sides) { panic("the solver's set isn't unordered") }
  nodes = flagged(sides.map(side => side == :within))
  prove every from in nodes {
    every to in nodes { not @reaches(from, to) }
  } by {
    stays_after(self, sides, from, to)
  }

  nodes
}

// How many machines it takes to send these numbers along the edges, and give each node as many as
// its weight. No machine visits two nodes of an unordered set, so no such set can weigh more.
fn Dag.machines_needed(self, weights: [Int], flows: [i128]) -> i128 {
  require weights.size == @node_count, flows.size == @edges.size, flows.all(flow => flow >= 0)
  proved require every node in 0..@node_count {
    0 <= @arriving(flows, node) <= max_flow.max_amount
      and @leaving(flows, node) <= max(@arriving(flows, node), max(weights[node], 0))
  }

  claim @none_is_heavier(result, weights)
  claim result == @new_machines(weights, flows)
  claim never panics

  var arriving = List.filled(@node_count, i128(0)), leaving = List.filled(@node_count, i128(0))
  var moves: i128 = 0
  for at, (from, to) in @edges {
    invariant every node in 0..@node_count { arriving[node] == inflow(@edges, flows, at, node) }
    invariant every node in 0..@node_count { leaving[node] == outflow(@edges, flows, at, node) }
    invariant moves == flows[..at].sum() and 0 <= moves <= at * max_flow.max_amount
    invariant every node in 0..@node_count {
      0 <= arriving[node] <= moves and 0 <= leaving[node] <= moves
    }

    proof flow.totals_cover_each_arc(@edges, flows, @edges.size, to)
    leaving[from] += flows[at]
    arriving[to] += flows[at]
    moves += flows[at]
  }

  // A machine makes one more visit than it makes moves.
  var visits: i128 = 0
  for node in 0..@node_count {
    invariant visits == range_list(0, node).sum(each => load(self, weights, flows, each))
    invariant 0 <= visits <= node * max_flow.max_amount

    visits += max(i128(weights[node]), max(arriving[node], leaving[node]))
  }

  prove every nodes: List<Int> {
    if @is_unordered(nodes) { weight_of(nodes, weights) <= visits - moves }
  } by {
    machines_outweigh(self, weights, flows, nodes)
  }

  proof flow.inflows_add_up(@edges, flows, flows.size, @node_count)
  prove every node in 0..@node_count {
    load(self, weights, flows, node)
      == inflow(@edges, flows, flows.size, node) + max(weights[node] - @arriving(flows, node), 0)
  }

  visits - moves
}

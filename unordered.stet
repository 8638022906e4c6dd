// Sets of nodes of which none reaches another.

part of chains

// Some nodes in ascending order, and their total weight, which may be too large for an Int.
pub data WeightedSet { nodes: List<Int>, weight: i128 }

// Whether these are different nodes of the graph, and none of them reaches another.
pub spec fn Dag.is_unordered(self, nodes: [Int]) -> Bool {
  @is_node_set(nodes) and every from in nodes {
    every to in nodes { not @reaches(from, to) }
  }
}

// The total weight of some nodes. A number that isn't a node weighs nothing.
pub spec fn weight_of(nodes: [Int], weights: [Int]) -> Int {
  nodes.sum(node => weights.get(node) else 0)
}

// Whether every unordered set weighs at most this much.
pub spec fn Dag.none_is_heavier(self, limit: Int, weights: [Int]) -> Bool {
  every nodes: List<Int> {
    if @is_unordered(nodes) { weight_of(nodes, weights) <= limit }
  }
}

// Finds the heaviest set of nodes of which none reaches another, given a weight for each node. A
// node whose weight isn't positive is never chosen.
pub fn Dag.heaviest_unordered(self, weights: [Int]) -> WeightedSet {
  require weights.size == @node_count
  claim @is_unordered(result.nodes)
  claim result.weight == weight_of(result.nodes, weights)
  claim @none_is_heavier(result.weight, weights)
  claim is_ascending(result.nodes)
  claim every node in result.nodes { weights[node] > 0 }
  claim never panics
  claim terminates

  traffic = @least_traffic(weights)
  nodes = @nodes_within(traffic.sides)
  var weight: i128 = 0
  for node in nodes { weight += weights[node] }

  prove weight == @new_machines(weights, traffic.flows) by {
    machines_match_cut(self, weights, traffic, nodes)
  }

  proof no_set_outweighs_traffic(self, weights, traffic)
  WeightedSet { nodes, weight }
}

// Whether every edge starts before the set, or ends after it.
spec fn Dag.is_cut(self, sides: [Side]) -> Bool {
  sides.size == @node_count
    and every edge in @edges { sides[edge.0] == :before or sides[edge.1] == :after }
}

// The unordered set that lies between the two sides of a cut.
fn Dag.nodes_within(self, sides: [Side]) -> List<Int> {
  proved require @is_cut(sides)
  claim @is_unordered(result) and is_ascending(result)
  claim every node, side in sides { result.has(node) == (side == :within) }
  claim never panics

  nodes = flagged(sides.map(side => side == :within))
  prove every from in nodes {
    every to in nodes { not @reaches(from, to) }
  } by {
    stays_after(self, sides, from, to)
  }

  nodes
}

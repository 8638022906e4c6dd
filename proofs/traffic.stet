// What a maximum flow means for the graph, and why its cut weighs as much as its traffic.

part of chains

spec fn Dag.arriving(self, flows: [i128], node: Int) -> Int {
  inflow(@edges, flows, @edges.size, node)
}

spec fn Dag.leaving(self, flows: [i128], node: Int) -> Int {
  outflow(@edges, flows, @edges.size, node)
}

// How many machines the nodes need, beyond those that arrive along edges.
spec fn Dag.new_machines(self, weights: [Int], flows: [i128]) -> Int {
  require weights.size == @node_count

  range_list(0, @node_count).sum(node => max(weights[node] - @arriving(flows, node), 0))
}

// Whether there's an arc for each edge, and any later ones pass through the nodes in turn.
spec fn Dag.has_arcs(self, arcs: [(Int, Int)]) -> Bool {
  @edges.size <= arcs.size <= @edges.size + @node_count
    and (every at, (from, to) in @edges {
      arcs[at].0 == @exit(from) and arcs[at].1 == @entrance(to)
    })
    and every at in @edges.size..arcs.size {
      arcs[at].0 == @entrance(at - @edges.size) and arcs[at].1 == @exit(at - @edges.size)
    }
}

spec fn Dag.has_balances(self, weights: [Int], balances: [i128]) -> Bool {
  weights.size == @node_count
    and balances.size == 2 * @node_count
    and every node, weight in weights {
      balances[@entrance(node)] == -max(weight, 0) and balances[@exit(node)] == max(weight, 0)
    }
}

// Whether the sides are a cut that no machine goes round, and new machines are only taken on before
// the cut or within it.
spec fn Dag.is_least(self, weights: [Int], traffic: Traffic) -> Bool {
  Traffic { flows, sides } = traffic
  weights.size == @node_count
    and flows.size == @edges.size
    and sides.size == @node_count
    and (every at, (from, to) in @edges {
      flows[at] >= 0
        and (sides[from] == :before or sides[to] == :after)
        and (sides[from] != :before or sides[to] != :after or flows[at] == 0)
    })
    and every node, side in sides {
      suits(side, max(weights[node], 0), @arriving(flows, node), @leaving(flows, node))
    }
}

spec fn suits(side: Side, need: Int, arriving: Int, leaving: Int) -> Bool {
  0 <= arriving <= max_flow.max_amount and 0 <= leaving <= max(arriving, need) and match side {
    :before => leaving == max(arriving, need)
    :within => arriving <= need and need > 0
    :after => arriving >= need
  }
}

// The edges to a node end at its entrance, and those from it start at its exit.
proof fn totals_at_node(dag: Dag, arcs: [(Int, Int)], flows: [i128], count: Int, node: Int) {
  require dag.has_arcs(arcs), flows.size == arcs.size, 0 <= count <= arcs.size, dag.has_node(node)
  decreases count

  spec size = dag.edges.size
  spec passing = if size + node < count { flows[size + node] } else { 0 }
  claim inflow(arcs, flows, count, dag.entrance(node))
    == inflow(dag.edges, flows[..size], min(count, size), node)
  claim outflow(arcs, flows, count, dag.exit(node))
    == outflow(dag.edges, flows[..size], min(count, size), node)
  claim outflow(arcs, flows, count, dag.entrance(node)) == passing
  claim inflow(arcs, flows, count, dag.exit(node)) == passing

  if count > 0 { totals_at_node(dag, arcs, flows, count - 1, node) }
}

// The least traffic has just as many machines as the nodes within its cut need.
proof fn machines_match_cut(dag: Dag, weights: [Int], traffic: Traffic, nodes: [Int]) {
  require dag.is_least(weights, traffic), dag.is_node_set(nodes)
  require every node, side in traffic.sides { nodes.has(node) == (side == :within) }
  claim weight_of(nodes, weights) == dag.new_machines(weights, traffic.flows)

  Traffic { flows, sides } = traffic
  starts = sides.map(side => side == :before)
  ends = sides.map(side => side != :after)
  flow.leaving_is_arriving(dag.edges, flows, dag.edges.size, starts, ends)
  weight_by_node(nodes, weights)
  prove every node in 0..dag.node_count {
    max(weights[node] - dag.arriving(flows, node), 0)
        + (if ends[node] { dag.arriving(flows, node) } else { 0 })
      == share(nodes, weights, node) + (if starts[node] { dag.leaving(flows, node) } else { 0 })
  }
}

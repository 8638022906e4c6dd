// Why no unordered set weighs more than the number of machines in any traffic.
//
// Split the other nodes into those that the set reaches, and the rest. Every edge either ends at
// one of the first kind, or starts at one of the second. So there are no more moves than visits to
// those other nodes, and there are at least as many machines as visits to the set.

part of chains

// How many machines visit a node.
spec fn load(dag: Dag, weights: [Int], flows: [i128], node: Int) -> Int {
  arriving = inflow(dag.edges, flows, flows.size, node)
  leaving = outflow(dag.edges, flows, flows.size, node)
  max(weights.get(node) else 0, max(arriving, leaving))
}

spec fn is_after(dag: Dag, nodes: [Int], node: Int) -> Bool {
  any member in nodes { dag.reaches(member, node) }
}

// The moves along the first `count` edges that are charged to a node.
spec fn charge(dag: Dag, flows: [i128], nodes: [Int], count: Int, node: Int) -> Int {
  if nodes.has(node) { return 0 }
  if is_after(dag, nodes, node) { return inflow(dag.edges, flows, count, node) }
  outflow(dag.edges, flows, count, node)
}

proof fn no_set_outweighs_traffic(dag: Dag, weights: [Int], traffic: Traffic) {
  require dag.is_least(weights, traffic)
  claim dag.none_is_heavier(dag.new_machines(weights, traffic.flows), weights)

  // A machine makes one more visit than it makes moves.
  flows = traffic.flows
  visits = range_list(0, dag.node_count).sum(node => load(dag, weights, flows, node))
  flow.inflows_add_up(dag.edges, flows, flows.size, dag.node_count)
  prove every node in 0..dag.node_count {
    load(dag, weights, flows, node)
      == inflow(dag.edges, flows, flows.size, node)
        + max(weights[node] - dag.arriving(flows, node), 0)
  }

  prove every nodes: List<Int> {
    if dag.is_unordered(nodes) { weight_of(nodes, weights) <= visits - flows.sum() }
  } by {
    machines_outweigh(dag, weights, flows, nodes)
  }
}

proof fn machines_outweigh(dag: Dag, weights: [Int], flows: [i128], nodes: [Int]) {
  require weights.size == dag.node_count, flows.size == dag.edges.size
  require every flow in flows { flow >= 0 }
  require dag.is_unordered(nodes)
  claim weight_of(nodes, weights) + flows.sum()
    <= range_list(0, dag.node_count).sum(node => load(dag, weights, flows, node))

  every_move_is_charged(dag, flows, nodes, flows.size)
  weight_by_node(nodes, weights)

  // A node's visits cover its weight if it's in the set, and the moves charged to it if it isn't.
  prove every node in 0..dag.node_count {
    share(nodes, weights, node) + charge(dag, flows, nodes, flows.size, node)
      <= load(dag, weights, flows, node)
  }
}

proof fn every_move_is_charged(dag: Dag, flows: [i128], nodes: [Int], count: Int) {
  require flows.size == dag.edges.size, 0 <= count <= flows.size
  require every flow in flows { flow >= 0 }
  require dag.is_unordered(nodes)
  decreases count
  claim flows[..count].sum()
    <= range_list(0, dag.node_count).sum(node => charge(dag, flows, nodes, count, node))

  if count > 0 {
    every_move_is_charged(dag, flows, nodes, count - 1)
    (from, to) = dag.edges[count - 1]
    ends_after = nodes.has(from) or is_after(dag, nodes, from)
    prove if ends_after { is_after(dag, nodes, to) and not nodes.has(to) }
    sum_grows(
      range_list(0, dag.node_count),
      if ends_after { to } else { from },
      flows[count - 1],
      node => charge(dag, flows, nodes, count - 1, node),
      node => charge(dag, flows, nodes, count, node),
    )
  }
}

// What a node adds to the weight of a set.
spec fn share(nodes: [Int], weights: [Int], node: Int) -> Int {
  if nodes.has(node) { weights.get(node) else 0 } else { 0 }
}

proof fn weight_by_node(nodes: [Int], weights: [Int]) {
  require nodes.all_distinct(node => node), every node in nodes { 0 <= node < weights.size }
  decreases nodes.size
  claim weight_of(nodes, weights)
    == range_list(0, weights.size).sum(node => share(nodes, weights, node))

  if nodes.last() is some(last) {
    rest = nodes[..nodes.size - 1]
    weight_by_node(rest, weights)
    sum_differs_at(
      range_list(0, weights.size),
      last,
      node => share(rest, weights, node),
      node => share(nodes, weights, node),
    )
  }
}

// If no term shrinks, a sum grows by at least as much as any one term does.
proof fn sum_grows(
  items: [Int],
  at: Int,
  growth: Int,
  before: fn(Int) -> Int,
  after: fn(Int) -> Int,
) {
  require 0 <= at < items.size, before(items[at]) + growth <= after(items[at])
  require every item in items { before(item) <= after(item) }
  claim items.sum(before) + growth <= items.sum(after)
}

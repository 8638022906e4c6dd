// Turns the search for the fewest machines into a problem for max_flow.
//
// Say that each node needs some machines. Its entrance demands that many, and its exit then
// supplies them to later nodes, along the edges. Any demand that isn't met takes new machines, so
// meeting the most demand takes the fewest. A machine may also pass through a node that doesn't
// need it, which is why the transitive closure is never built.

part of chains

// Where a node is in relation to an unordered set.
type Side = before | within | after

// How many machines go along each edge, and a minimum cut that shows why fewer wouldn't do.
type Traffic { flows: List<i128>, sides: List<Side> }

// Gives each node at least as many machines as its weight, with the fewest machines in all.
fn Dag.least_traffic(self, weights: [Int]) -> Traffic {
  require weights.size == @node_count
  claim @is_least(weights, result)
  claim never panics
  claim terminates

  // The edges come first, so that max_flow tries them before it passes through a node. In the
  // other order it takes quadratic time on some deep graphs, such as the tall grid in
  // test/weights.stet.
  var arcs = @edge_arcs()
  for node in 0..@node_count {
    invariant arcs.size == @edges.size + node and @has_arcs(arcs)

    arcs.push((@entrance(node), @exit(node)))
  }

  routing = max_flow.route(@balances(weights), arcs)
  sides = List<Side>.filled_by(@node_count, node => {
    if routing.leads_to_demand[@exit(node)] { return :before }
    if routing.leads_to_demand[@entrance(node)] and weights[node] > 0 { :within } else { :after }
  })

  traffic = Traffic { flows: routing.flows[..@edges.size], sides }
  prove every node, side in traffic.sides {
    suits(
      side,
      max(weights[node], 0),
      @arriving(traffic.flows, node),
      @leaving(traffic.flows, node),
    )
  } by {
    totals_at_node(self, arcs, routing.flows, arcs.size, node)
    max_flow.inflow_is_limited(@balances(weights), arcs, routing.flows, @entrance(node))
  }

  prove every at, (from, to) in @edges {
    (traffic.sides[from] == :before or traffic.sides[to] == :after)
      and (traffic.sides[from] != :before or traffic.sides[to] != :after or traffic.flows[at] == 0)
  } by {
    flow.totals_cover_each_arc(arcs, routing.flows, arcs.size, @entrance(to))
  }

  traffic
}

// An arc for each edge, in the same order.
fn Dag.edge_arcs(self) -> List<(Int, Int)> {
  @edges.map(((from, to)) => (@exit(from), @entrance(to)))
}

fn Dag.balances(self, weights: [Int]) -> List<i128> {
  proved require weights.size == @node_count
  claim @has_balances(weights, result)
  claim every balance in result { -(1 << 63) <= balance <= 1 << 63 }
  claim never panics

  var balances = List.filled(2 * @node_count, i128(0))
  for node, weight in weights {
    balances[@entrance(node)] = -max(weight, 0)
    balances[@exit(node)] = max(weight, 0)
  }

  balances
}

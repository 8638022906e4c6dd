// Why the chains and paths from a maximum flow are just as many as its evidence asks for.

part of chains

// Whether each node's previous one comes earlier, and no two nodes have the same one.
spec fn Dag.are_links(self, previous: [Int?]) -> Bool {
  previous.size == @node_count and every node, link in previous {
    if link is some(before) {
      @has_node(before)
        and @ranks[before] < @ranks[node]
        and every other in 0..@node_count { other == node or previous[other] != link }
    }
  }
}

spec fn Dag.starts_where_none_arrive(self, flows: [i128], previous: [Int?]) -> Bool {
  previous.size == @node_count
    and every node, link in previous { (link is none) == (@arriving(flows, node) == 0) }
}

// How many nodes have no previous one, among the first `count` in topological order.
spec fn Dag.start_count(self, previous: [Int?], count: Int) -> Int {
  require previous.size == @node_count

  range_list(0, @node_count)
    .sum(node => if @ranks[node] < count and previous[node] is none { 1 } else { 0 })
}

proof fn next_may_start(dag: Dag, previous: [Int?], rank: Int) {
  require previous.size == dag.node_count, 0 <= rank < dag.node_count
  claim dag.start_count(previous, rank + 1)
    == dag.start_count(previous, rank) + if previous[dag.order[rank]] is none { 1 } else { 0 }

  sum_differs_at(
    range_list(0, dag.node_count),
    dag.order[rank],
    node => if dag.ranks[node] < rank + 1 and previous[node] is none { 1 } else { 0 },
    node => if dag.ranks[node] < rank and previous[node] is none { 1 } else { 0 },
  )
}

// A chain starts wherever no machine arrives, and so there's one for each node within the cut.
proof fn starts_match_cut(
  dag: Dag,
  needs: [Int],
  traffic: Traffic,
  previous: [Int?],
  nodes: [Int],
) {
  require dag.is_least(needs, traffic), every need in needs { need == 1 }
  require dag.is_node_set(nodes), dag.starts_where_none_arrive(traffic.flows, previous)
  require every node, side in traffic.sides { nodes.has(node) == (side == :within) }
  claim dag.start_count(previous, dag.node_count) == nodes.size

  machines_match_cut(dag, needs, traffic, nodes)
  prove weight_of(nodes, needs) == nodes.size
}

// Whether each node passes on at most one machine, and the members, among which are all the nodes
// that get none, can't be sent any more.
spec fn Dag.is_best_matching(self, flows: [i128], is_member: [Bool], is_used_up: [Bool]) -> Bool {
  flows.size == @edges.size
    and is_member.size == @node_count
    and is_used_up.size == @node_count
    and (every at, (from, to) in @edges {
      flows[at] >= 0
        and if is_member[to] { is_used_up[from] } else { not is_used_up[from] or flows[at] == 0 }
    })
    and every node in 0..@node_count {
      (if is_member[node] { @arriving(flows, node) <= 1 } else { @arriving(flows, node) >= 1 })
        and if is_used_up[node] { @leaving(flows, node) == 1 } else { @leaving(flows, node) <= 1 }
    }
}

proof fn routing_is_matching(
  dag: Dag,
  balances: [i128],
  arcs: [(Int, Int)],
  routing: max_flow.Routing,
  is_member: [Bool],
  is_used_up: [Bool],
) {
  require dag.has_arcs(arcs), arcs.size == dag.edges.size, max_flow.is_best(balances, arcs, routing)
  require balances.size == 2 * dag.node_count,
    is_member.size == dag.node_count,
    is_used_up.size == dag.node_count
  require every node in 0..dag.node_count {
    balances[dag.entrance(node)] == -1
      and balances[dag.exit(node)] == 1
      and is_member[node] == routing.leads_to_demand[dag.entrance(node)]
      and is_used_up[node] == routing.leads_to_demand[dag.exit(node)]
  }

  claim dag.is_best_matching(routing.flows, is_member, is_used_up)

  prove every node in 0..dag.node_count {
    (if is_member[node] {
      dag.arriving(routing.flows, node) <= 1
    } else {
      dag.arriving(routing.flows, node) >= 1
    })
      and if is_used_up[node] {
        dag.leaving(routing.flows, node) == 1
      } else {
        dag.leaving(routing.flows, node) <= 1
      }
  } by {
    totals_at_node(dag, arcs, routing.flows, arcs.size, node)
  }
}

// Each of a bottleneck's predecessors sends its machine to a different one of its nodes, and only
// the rest of those start paths.
proof fn starts_match_bottleneck(
  dag: Dag,
  flows: [i128],
  is_member: [Bool],
  is_used_up: [Bool],
  previous: [Int?],
  bottleneck: Bottleneck,
) {
  require dag.is_best_matching(flows, is_member, is_used_up),
    dag.starts_where_none_arrive(flows, previous)
  require dag.is_bottleneck(bottleneck), dag.has_only_real_predecessors(bottleneck)
  require every node in 0..dag.node_count { bottleneck.nodes.has(node) == is_member[node] }
  claim dag.start_count(previous, dag.node_count)
    == bottleneck.nodes.size - bottleneck.predecessors.size

  flow.leaving_is_arriving(dag.edges, flows, dag.edges.size, is_used_up, is_member)
  size_by_node(dag, bottleneck.nodes)
  size_by_node(dag, bottleneck.predecessors)
  prove every node in 0..dag.node_count {
    bottleneck.predecessors.has(node) == is_used_up[node] and dag.arriving(flows, node) >= 0
  } by {
    flow.totals_cover_each_arc(dag.edges, flows, dag.edges.size, node)
  }

  all = range_list(0, dag.node_count)
  prove bottleneck.predecessors.size == all.sum(node => if is_used_up[node] {
    outflow(dag.edges, flows, dag.edges.size, node)
  } else {
    0
  })

  prove every node in all {
    (if dag.ranks[node] < dag.node_count and previous[node] is none { 1 } else { 0 })
        + (if is_member[node] { inflow(dag.edges, flows, dag.edges.size, node) } else { 0 })
      == if bottleneck.nodes.has(node) { 1 } else { 0 }
  }

  prove bottleneck.nodes.size
    == dag.start_count(previous, dag.node_count) + all.sum(node => if is_member[node] {
      inflow(dag.edges, flows, dag.edges.size, node)
    } else {
      0
    })
}

proof fn size_by_node(dag: Dag, nodes: [Int]) {
  require dag.is_node_set(nodes)
  claim nodes.size == range_list(0, dag.node_count).sum(node => if nodes.has(node) { 1 } else { 0 })

  weight_by_node(nodes, range_list(0, dag.node_count).map(_ => 1))
}

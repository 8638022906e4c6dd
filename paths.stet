// The stricter mode, which covers a graph with chains that use only direct edges.

part of chains

// The fewest paths that cover a graph, in ascending order of their first nodes, and a bottleneck
// that shows why there can't be fewer.
pub data PathCover { paths: List<List<Int>>, bottleneck: Bottleneck }

// Some nodes, and all the nodes that have an edge to any of them, both in ascending order. Only one
// node can follow each predecessor, so each of the others has to start a path.
pub data Bottleneck { nodes: List<Int>, predecessors: List<Int> }

// Whether each member has an edge to the next.
pub spec fn Dag.is_path(self, nodes: [Int]) -> Bool {
  every at in 1..nodes.size { @has_edge(nodes[at - 1], nodes[at]) }
}

pub spec fn Dag.is_path_cover(self, paths: [List<Int>]) -> Bool {
  @is_partition(paths) and every path in paths { @is_path(path) }
}

// Whether every edge to one of the nodes comes from one of the predecessors.
pub spec fn Dag.is_bottleneck(self, bottleneck: Bottleneck) -> Bool {
  @is_node_set(bottleneck.nodes)
    and @is_node_set(bottleneck.predecessors)
    and every edge in @edges {
      if bottleneck.nodes.has(edge.1) { bottleneck.predecessors.has(edge.0) }
    }
}

// Whether each of the predecessors has an edge to one of the nodes.
pub spec fn Dag.has_only_real_predecessors(self, bottleneck: Bottleneck) -> Bool {
  every from in bottleneck.predecessors {
    any to in bottleneck.nodes { @has_edge(from, to) }
  }
}

// Splits the nodes into the fewest paths, in which each member has an edge to the next. That may
// take more sequences than fewest_chains does.
pub fn Dag.fewest_paths(self) -> PathCover {
  claim @is_path_cover(result.paths)
  claim @is_bottleneck(result.bottleneck)
  claim result.paths.size == result.bottleneck.nodes.size - result.bottleneck.predecessors.size
  claim @has_only_real_predecessors(result.bottleneck)
  claim first_nodes_ascend(result.paths)
  claim is_ascending(result.bottleneck.nodes) and is_ascending(result.bottleneck.predecessors)

  // Nobody could do with fewer.
  claim every other: List<List<Int>> {
    if @is_path_cover(other) { other.size >= result.paths.size }
  } by {
    paths_are_no_fewer(self, other, result.bottleneck)
  }

  claim never panics
  claim terminates

  // No arc passes through a node, so this is a maximum matching of exits to entrances.
  needs = List.filled(@node_count, 1)
  routing = max_flow.route(@balances(needs), @edge_arcs())
  is_member = List.filled_by(@node_count, node => routing.leads_to_demand[@entrance(node)])

  // The nodes that have sent their one machine to a member, and could have sent more.
  spec is_used_up =
    range_list(0, @node_count).map(node => routing.leads_to_demand[2 * @ranks[node] + 1])
  proof routing_is_matching(self, @balances(needs), @edge_arcs(), routing, is_member, is_used_up)

  previous = @direct_previous_jobs(routing.flows)
  paths = @link_up(previous)
  bottleneck = @bottleneck_at(is_member)
  proof starts_match_bottleneck(self, routing.flows, is_member, is_used_up, previous, bottleneck)
  PathCover { paths, bottleneck }
}

// Returns the node that each one directly follows, if any. max_flow may leave spare machines at a
// node's entrance, and then any of them will do.
fn Dag.direct_previous_jobs(self, flows: [i128]) -> List<Int?> {
  proved require flows.size == @edges.size, every flow in flows { flow >= 0 }
  proved require every node in 0..@node_count { @leaving(flows, node) <= 1 }
  claim @are_links(result) and @starts_where_none_arrive(flows, result)
  claim every node, previous in result {
    if previous is some(job) { @has_edge(job, node) }
  }

  claim never panics

  var previous_jobs = List<Int?>.filled(@node_count, none)
  for edge, (from, to) in @edges {
    invariant every node, previous in previous_jobs {
      if previous is some(job) {
        inflow(@edges, flows, edge, node) > 0
          and any at in 0..edge { @edges[at] == (job, node) and flows[at] > 0 }
      } else {
        inflow(@edges, flows, edge, node) == 0
      }
    }

    prove every at in 0..edge {
      if @edges[at].0 == from { flows[at] + flows[edge] <= 1 }
    } by {
      flow.outflow_covers_two_arcs(@edges, flows, @edges.size, at, edge)
    }

    if flows[edge] > 0 { previous_jobs[to] = from }
  }

  previous_jobs
}

fn Dag.bottleneck_at(self, is_member: [Bool]) -> Bottleneck {
  require is_member.size == @node_count
  claim @is_bottleneck(result) and @has_only_real_predecessors(result)
  claim is_ascending(result.nodes) and is_ascending(result.predecessors)
  claim every node, is_set in is_member { result.nodes.has(node) == is_set }
  claim never panics

  var is_predecessor = List.filled(@node_count, false)
  for at, (from, to) in @edges {
    invariant every edge in @edges[..at] {
      if is_member[edge.1] { is_predecessor[edge.0] }
    }

    invariant every node, is_set in is_predecessor {
      if is_set {
        any edge in @edges { edge.0 == node and is_member[edge.1] }
      }
    }

    if is_member[to] { is_predecessor[from] = true }
  }

  Bottleneck { nodes: flagged(is_member), predecessors: flagged(is_predecessor) }
}

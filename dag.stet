// The graph that every question is asked of, and what it means for one node to reach another.

part of chains

// The maximum flow problem has two vertices for each node, and an arc for each node and each edge.
// The graph package holds 2^30 of each.
pub const max_nodes = 1 << 29
pub const max_edges = 1 << 29

// Why a graph was refused.
pub type GraphError =
  // The first edge that names a node outside the graph, by its index, and that node.
  | no_such_node(edge: Int, node: Int)
  // Each of these nodes has an edge to the next, and the last has one to the first.
  | cycle(List<Int>)
  // There are more than max_nodes nodes, or more than max_edges edges.
  | too_large

GraphError is Shown {
  fn text(self) -> Text {
    match self {
      :no_such_node(edge, node) => "edge {edge} names node {node}, which isn't in the graph"
      :cycle(nodes) => "the graph has a cycle through the nodes {nodes}"
      :too_large => "a graph can have at most {max_nodes} nodes and {max_edges} edges"
    }
  }
}

// A directed acyclic graph, whose nodes are numbered from 0.
pub type Dag {
  pub readonly node_count: Size,
  pub readonly edges: List<(Int, Int)>,
  // The nodes in topological order, and each node's position in that order.
  order: List<Int>,
  ranks: List<Int>,
}
  claim is_small_enough(@node_count, @edges)
  claim is_ranking(@node_count, @order, @ranks)
  // Every edge leads to a later node, so there's no cycle.
  claim every edge in @edges { leads_forward(edge, @ranks) }

// Builds a graph from (from, to) pairs. An edge may be repeated, or implied by other edges.
pub fn Dag.new(node_count: Size, edges: [(Int, Int)]) -> Dag fails GraphError {
  claim if succeeds { result.node_count == node_count and result.edges == edges }

  // A graph with a fault is never accepted.
  claim if succeeds {
    is_small_enough(node_count, edges) and stays_inside(node_count, edges)
  }

  claim if succeeds {
    every nodes: List<Int> { not is_cycle(edges, nodes) }
  }

  // Any other graph is, since every call ends, and a refusal names a fault that the graph has.
  claim if fails error { is_first_fault(node_count, edges, error) }
  claim never panics
  claim terminates

  if node_count > max_nodes or edges.size > max_edges { fail :too_large }
  for edge, (from, to) in edges {
    if not (0 <= from < node_count) { fail :no_such_node(edge, from) }
    if not (0 <= to < node_count) { fail :no_such_node(edge, to) }
  }

  Ranking { order, ranks } = topological_ranking(node_count, edges)
  Dag { node_count, edges, order, ranks }
}

// In a flow problem, each node has a vertex where machines arrive, and one where they leave. The
// vertices are numbered in topological order.
fn Dag.entrance(self, node: Int) -> Int { 2 * @ranks[node] }
fn Dag.exit(self, node: Int) -> Int { 2 * @ranks[node] + 1 }

// Whether the graph has this fault, and none that should be reported ahead of it.
pub spec fn is_first_fault(node_count: Int, edges: [(Int, Int)], error: GraphError) -> Bool {
  if not is_small_enough(node_count, edges) { return error is :too_large }
  match error {
    :too_large => false
    :no_such_node(edge, node) => {
      (from, to) = edges.get(edge) else return false
      stays_inside(node_count, edges[..edge])
        and not (0 <= node < node_count)
        and node == if 0 <= from < node_count { to } else { from }
    }
    :cycle(nodes) => stays_inside(node_count, edges) and is_cycle(edges, nodes)
  }
}

pub spec fn is_small_enough(node_count: Int, edges: [(Int, Int)]) -> Bool {
  node_count <= max_nodes and edges.size <= max_edges
}

// Whether both ends of every edge are nodes.
pub spec fn stays_inside(node_count: Int, edges: [(Int, Int)]) -> Bool {
  every edge in edges { 0 <= edge.0 < node_count and 0 <= edge.1 < node_count }
}

// Whether each of these different nodes has an edge to the next, and the last has one to the first.
pub spec fn is_cycle(edges: [(Int, Int)], nodes: [Int]) -> Bool {
  nodes.size > 0
    and nodes.all_distinct(node => node)
    and (every at in 1..nodes.size { edges.has((nodes[at - 1], nodes[at])) })
    and edges.has((nodes[nodes.size - 1], nodes[0]))
}

// Whether order has each node once, and ranks says where.
spec fn is_ranking(node_count: Int, order: [Int], ranks: [Int]) -> Bool {
  order.size == node_count
    and ranks.size == node_count
    and (every rank, node in order { 0 <= node < node_count and ranks[node] == rank })
    and (every node, rank in ranks { 0 <= rank < node_count and order[rank] == node })
}

spec fn leads_forward(edge: (Int, Int), ranks: [Int]) -> Bool {
  (from, to) = edge
  0 <= from < ranks.size and 0 <= to < ranks.size and ranks[from] < ranks[to]
}

pub spec fn Dag.has_node(self, node: Int) -> Bool { 0 <= node < @node_count }

// Whether these are all nodes of the graph, and none is repeated.
pub spec fn Dag.is_node_set(self, nodes: [Int]) -> Bool {
  nodes.all_distinct(node => node) and every node in nodes { @has_node(node) }
}

pub spec fn Dag.has_edge(self, from: Int, to: Int) -> Bool {
  any edge in @edges { edge.0 == from and edge.1 == to }
}

// Whether one or more edges lead from one node to another.
pub spec fn Dag.reaches(self, from: Int, to: Int) -> Bool {
  decreases if @has_node(to) { @ranks[to] } else { 0 }

  any edge in @edges { edge.1 == to and (edge.0 == from or @reaches(from, edge.0)) }
}

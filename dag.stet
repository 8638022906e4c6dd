// The graph that every question is asked of, and what it means for one node to reach another.

part of chains

// The solver's network has two vertices for each node, and an arc for each node and each edge.
// The graph package holds 2^30 of each.
pub const max_nodes = 1 << 29
pub const max_edges = 1 << 29

// Why a graph was refused.
pub type GraphError =
  // The first edge that names a node outside the graph, by its index, and that node.
  | no_such_node(edge: Int, node: Int)
  // Each of these nodes has an edge to the next, and the last has one to the first.
  | cycle(List<Int>)
  // There are more than max_nodes nodes, or more than max_edges edges.
  | too_large

GraphError is Shown {
  fn text(self) -> Text {
    match self {
      :no_such_node(edge, node) => "edge {edge} names node {node}, which isn't in the graph"
      :cycle(nodes) => "the graph has a cycle through the nodes {nodes}"
      :too_large => "a graph can have at most {max_nodes} nodes and {max_edges} edges"
    }
  }
}

// A directed acyclic graph, whose nodes are numbered from 0.
pub type Dag {
  pub readonly node_count: Size,
  pub readonly edges: List<(Int, Int)>,
  // The nodes in topological order, and each node's position in that order.
  order: List<Int>,
  ranks: List<Int>,
}
  claim is_ranking(@node_count, @order, @ranks)
  // Every edge leads to a later node, so there's no cycle.
  claim every edge in @edges { leads_forward(edge, @ranks) }

// Builds a graph from (from, to) pairs. An edge may be repeated, or implied by other edges.
pub fn Dag.new(node_count: Size, edges: [(Int, Int)]) -> Dag fails GraphError {
  claim if succeeds { result.node_count == node_count and result.edges == edges }

  if node_count > max_nodes or edges.size > max_edges { fail :too_large }
  for edge, (from, to) in edges {
    if not (0 <= from < node_count) { fail :no_such_node(edge, from) }
    if not (0 <= to < node_count) { fail :no_such_node(edge, to) }
  }

  order = topological_order(node_count, edges)
  var ranks = List.filled(node_count, 0)
  for rank, node in order { ranks[node] = rank }

  // The proofs rest on this test, and not on how the order was found.
  is_sorted = is_ranking(node_count, order, ranks) and edges.all(edge => leads_forward(edge, ranks))
  if not is_sorted { panic("the nodes aren't in topological order") }
  Dag { node_count, edges, order, ranks }
}

fn topological_order(node_count: Size, edges: [(Int, Int)]) -> List<Int> fails GraphError {
  successors = graph.Graph.from_edges(node_count, edges) else panic("the edges were checked")
  last_first = successors.reverse_toposort() catch cycle {
    fail :cycle(cycle.nodes.map(node => Int(node)))
  }

  last_first.reversed().map(node => Int(node))
}

// Whether order has each node once, and ranks says where.
fn is_ranking(node_count: Size, order: [Int], ranks: [Int]) -> Bool {
  order.size == node_count
    and ranks.size == node_count
    and (every rank, node in order { 0 <= node < node_count and ranks[node] == rank })
    and (every node, rank in ranks { 0 <= rank < node_count and order[rank] == node })
}

fn leads_forward(edge: (Int, Int), ranks: [Int]) -> Bool {
  (from, to) = edge
  0 <= from < ranks.size and 0 <= to < ranks.size and ranks[from] < ranks[to]
}

// The nodes whose flags are set, in ascending order.
fn flagged(flags: [Bool]) -> List<Int> {
  claim result.all_distinct(node => node)
  claim every node in result { 0 <= node < flags.size and flags[node] }
  claim every node, is_set in flags {
    if is_set { result.has(node) }
  }

  var nodes = List<Int>()
  for node, is_set in flags {
    if is_set { nodes.push(node) }
  }

  nodes
}

pub spec fn Dag.has_node(self, node: Int) -> Bool { 0 <= node < @node_count }

// Whether these are all nodes of the graph, and none is repeated.
pub spec fn Dag.is_node_set(self, nodes: [Int]) -> Bool {
  nodes.all_distinct(node => node) and every node in nodes { @has_node(node) }
}

pub spec fn Dag.has_edge(self, from: Int, to: Int) -> Bool {
  any edge in @edges { edge.0 == from and edge.1 == to }
}

// Whether one or more edges lead from one node to another.
pub spec fn Dag.reaches(self, from: Int, to: Int) -> Bool {
  decreases if @has_node(to) { @ranks[to] } else { 0 }

  any edge in @edges { edge.1 == to and (edge.0 == from or @reaches(from, edge.0)) }
}

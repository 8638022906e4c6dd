import chains { Dag, max_edges, max_nodes }
import random
import ./model

test "a graph keeps its nodes and edges, even repeated ones" {
  dag = Dag.new(4, [(2, 0), (0, 1), (2, 0), (2, 1)])
  expect dag.node_count == 4 and dag.edges == [(2, 0), (0, 1), (2, 0), (2, 1)]
  expect Dag.new(0, []).node_count == 0
}

test "the first edge that leaves the graph is reported" (node: Int) {
  if 0 <= node < 3 { return }
  expect Dag.new(3, [(0, 1), (node, 2), (7, 7)]) fails :no_such_node(1, node)
  expect Dag.new(3, [(0, 1), (2, node), (7, 7)]) fails :no_such_node(1, node)
}

expect Dag.new(0, [(0, 0)]) fails :no_such_node(0, 0)
expect Dag.new(3, [(0, 3)]) fails :no_such_node(0, 3)
expect Dag.new(max_nodes + 1, []) fails :too_large
expect Dag.new(2, [(1, 1)]) fails :cycle([1])
expect Dag.new(4, [(0, 1), (1, 2), (2, 3), (3, 1)]) fails :cycle([1, 2, 3])

// README.md gives these numbers.
expect max_nodes == 536_870_912 and max_edges == 536_870_912

test "too many nodes is reported before any other fault" {
  expect Dag.new(max_nodes + 1, [(0, 0), (-1, 0)]) fails :too_large
  expect Dag.new(max_nodes, [(0, 0), (-1, 0)]) fails :no_such_node(1, -1)
}

test "a missing node is reported before a cycle, and an edge's start before its end" {
  expect Dag.new(2, [(0, 1), (1, 0), (1, 2)]) fails :no_such_node(2, 2)
  expect Dag.new(2, [(0, 0), (5, 6)]) fails :no_such_node(1, 5)
}

type Node = Int where 0 <= it < 6

// With six nodes, only a cycle allows a walk of six edges.
fn has_cycle(edges: [(Int, Int)]) -> Bool {
  var ends = Set.of([0, 1, 2, 3, 4, 5])
  for _ in 0..6 {
    ends = Set.of(edges.filter(edge => ends.has(edge.0)).map(edge => edge.1))
  }

  not ends.is_empty()
}

test "a graph is refused just when it has a cycle, and the cycle is real" (pairs: [(Node, Node)]) {
  edges = pairs.map(((from, to)) => (Int(from), Int(to)))
  _ = Dag.new(6, edges) catch :cycle(nodes) {
    expect not nodes.is_empty()
    for at, node in nodes { expect edges.has((node, nodes[(at + 1) % nodes.size])) }
    return
  }

  expect not has_cycle(edges)
}

test "a few stray edges get a larger graph refused just when they close a cycle" (seed: u32) {
  var rng = random.new(seed)
  var sample = model.random_sample(edit rng, 60)
  for _ in 0..rng.between(1, 4) {
    stray = (rng.below(sample.node_count), rng.below(sample.node_count))
    sample.edges.insert(rng.between(0, sample.edges.size), stray)
  }

  _ = Dag.new(sample.node_count, sample.edges) catch :cycle(nodes) {
    expect sample.direct().is_cycle(nodes)
    return
  }

  expect every node, row in sample.reachability().holds { not row[node] }
}

test "a graph's refusal says what's wrong" {
  expect "{chains.GraphError.no_such_node(4, 9)}" == "edge 4 names node 9, which isn't in the graph"
  expect "{chains.GraphError.cycle([1, 2])}" == "the graph has a cycle through the nodes [1, 2]"
  expect "{chains.GraphError.too_large}"
    == "a graph can have at most 536870912 nodes and 536870912 edges"
}

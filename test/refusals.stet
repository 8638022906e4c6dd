// Gives the built package graphs that are at its limit on edges, and cycles that are very long.

import chains { Dag, GraphError, max_edges }
import ../bench/shapes

fn refusal(node_count: Size, edges: [(Int, Int)]) -> GraphError {
  _ = Dag.new(node_count, edges) catch error { return error }
  panic("a faulty graph was accepted")
}

fn main() {
  // This is 8 GB of zeros, but takes no memory, since nothing writes to it.
  loops = List.filled(max_edges + 1, (0, 0))
  if refusal(1, loops) != :too_large { panic("size should come before a cycle") }
  if refusal(0, loops) != :too_large { panic("size should come before a missing node") }
  if refusal(0, loops[1..]) != :no_such_node(0, 0) { panic("max_edges edges should fit") }

  // The only cycle leaves out the path's first ten nodes, and its last ten.
  path = shapes.path(1_000_000)
  :cycle(nodes) = refusal(path.node_count, path.edges + [(999_989, 10)]) else panic("no cycle")
  if nodes != List.filled_by(999_980, at => 10 + at) { panic("the wrong cycle") }
}

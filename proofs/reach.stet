// Lemmas about which nodes reach which.

part of chains

// No way leads from a cut's set, or from after it, back to the set or before it.
proof fn stays_after(dag: Dag, sides: [Side], from: Int, to: Int) {
  require dag.is_cut(sides), dag.has_node(from), dag.has_node(to), sides[from] != :before
  decreases dag.ranks[to]
  claim if dag.reaches(from, to) { sides[to] == :after }

  prove every edge in dag.edges {
    if edge.1 == to and dag.reaches(from, edge.0) { sides[edge.0] == :after }
  } by {
    stays_after(dag, sides, from, edge.0)
  }
}

// Lemmas about which nodes reach which.

part of chains

// No way leads from a cut's set, or from after it, back to the set or before it.
proof fn stays_after(dag: Dag, sides: [Side], from: Int, to: Int) {
  require dag.is_cut(sides), dag.has_node(from), dag.has_node(to), sides[from] != :before
  decreases dag.ranks[to]
  claim if dag.reaches(from, to) { sides[to] == :after }

  prove every edge in dag.edges {
    if edge.1 == to and dag.reaches(from, edge.0) { sides[edge.0] == :after }
  } by {
    stays_after(dag, sides, from, edge.0)
  }
}

proof fn reaching_is_transitive(dag: Dag, from: Int, via: Int, to: Int) {
  require dag.reaches(from, via), dag.has_node(to)
  decreases dag.ranks[to]
  claim if dag.reaches(via, to) { dag.reaches(from, to) }

  prove every edge in dag.edges {
    if edge.1 == to and dag.reaches(via, edge.0) { dag.reaches(from, edge.0) }
  } by {
    reaching_is_transitive(dag, from, via, edge.0)
  }
}

// Each member of a chain reaches every later one.
proof fn reaches_later_member(dag: Dag, chain: [Int], earlier: Int, later: Int) {
  require dag.is_chain(chain), 0 <= earlier < later < chain.size
  decreases later
  claim dag.reaches(chain[earlier], chain[later])

  if earlier < later - 1 {
    reaches_later_member(dag, chain, earlier, later - 1)
    reaching_is_transitive(dag, chain[earlier], chain[later - 1], chain[later])
  }
}

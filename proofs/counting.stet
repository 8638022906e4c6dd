// Why a cover can't have fewer chains than its evidence says.

part of chains

// Any cover has at least as many chains as any unordered set has nodes.
proof fn cover_is_no_smaller(dag: Dag, chains: [List<Int>], nodes: [Int]) {
  require dag.is_chain_cover(chains), dag.is_unordered(nodes)
  claim nodes.size <= chains.size

  members_add_up(dag, chains, nodes)
  prove every chain in chains { members_in(chain, nodes) <= 1 } by {
    chain_meets_set_once(dag, chain, nodes)
  }
}

spec fn members_in(sequence: [Int], nodes: [Int]) -> Int { sequence.count(node => nodes.has(node)) }

proof fn chain_meets_set_once(dag: Dag, chain: [Int], nodes: [Int]) {
  require dag.is_chain(chain), dag.is_unordered(nodes)
  decreases chain.size
  claim members_in(chain, nodes) <= 1

  if chain.last() is some(last) {
    rest = chain[..chain.size - 1]
    chain_meets_set_once(dag, rest, nodes)
    prove every at in 0..rest.size { dag.reaches(chain[at], last) } by {
      reaches_later_member(dag, chain, at, chain.size - 1)
    }
  }
}

// Any cover by paths has at least as many of them as a bottleneck has nodes to spare.
proof fn paths_are_no_fewer(dag: Dag, paths: [List<Int>], bottleneck: Bottleneck) {
  require dag.is_path_cover(paths), dag.is_bottleneck(bottleneck)
  claim bottleneck.nodes.size - bottleneck.predecessors.size <= paths.size

  members_add_up(dag, paths, bottleneck.nodes)
  members_add_up(dag, paths, bottleneck.predecessors)
  prove every path in paths {
    members_in(path, bottleneck.nodes) <= 1 + members_in(path, bottleneck.predecessors)
  } by {
    path_meets_predecessors(dag, path, bottleneck)
  }
}

// Unless it starts the path, each of a bottleneck's nodes comes just after one of its predecessors.
proof fn path_meets_predecessors(dag: Dag, path: [Int], bottleneck: Bottleneck) {
  require dag.is_path(path), dag.is_bottleneck(bottleneck), path.size > 0
  decreases path.size
  claim members_in(path, bottleneck.nodes)
    <= 1 + members_in(path[..path.size - 1], bottleneck.predecessors)

  if path.size > 1 {
    path_meets_predecessors(dag, path[..path.size - 1], bottleneck)
  }
}

// A partition shares out the nodes of any set among its sequences.
proof fn members_add_up(dag: Dag, sequences: [List<Int>], nodes: [Int]) {
  require dag.is_partition(sequences), dag.is_node_set(nodes)
  claim sequences.sum(sequence => members_in(sequence, nodes)) == nodes.size

  prove every sequence in sequences {
    members_in(sequence, nodes) == nodes.sum(node => sequence.count_of(node))
  } by {
    members_by_node(sequence, nodes)
  }

  sum_by_rows_or_columns(
    sequences,
    nodes,
    (sequence, node) => sequence.count_of(node),
    sequence => members_in(sequence, nodes),
    _ => 1,
  )
}

proof fn members_by_node(sequence: [Int], nodes: [Int]) {
  require nodes.all_distinct(node => node)
  decreases nodes.size
  claim members_in(sequence, nodes) == nodes.sum(node => sequence.count_of(node))

  if nodes.last() is some(last) {
    rest = nodes[..nodes.size - 1]
    members_by_node(sequence, rest)
  }
}

// Why a cover can't have fewer chains than its evidence says.

part of chains

// Any cover has at least as many chains as any unordered set has nodes.
proof fn cover_is_no_smaller(dag: Dag, chains: [List<Int>], nodes: [Int]) {
  require dag.is_chain_cover(chains), dag.is_unordered(nodes)
  claim nodes.size <= chains.size

  members_add_up(dag, chains, nodes)
  prove every chain in chains { members_in(chain, nodes) <= 1 } by {
    chain_meets_set_once(dag, chain, nodes)
  }
}

spec fn members_in(sequence: [Int], nodes: [Int]) -> Int { sequence.count(node => nodes.has(node)) }

proof fn chain_meets_set_once(dag: Dag, chain: [Int], nodes: [Int]) {
  require dag.is_chain(chain), dag.is_unordered(nodes)
  decreases chain.size
  claim members_in(chain, nodes) <= 1

  if chain.last() is some(last) {
    rest = chain[..chain.size - 1]
    chain_meets_set_once(dag, rest, nodes)
    prove every at in 0..rest.size { dag.reaches(chain[at], last) } by {
      reaches_later_member(dag, chain, at, chain.size - 1)
    }

    prove if nodes.has(last) { members_in(rest, nodes) == 0 }
  }
}

// A partition shares out the nodes of any set among its sequences.
proof fn members_add_up(dag: Dag, sequences: [List<Int>], nodes: [Int]) {
  require dag.is_partition(sequences), nodes.all_distinct(node => node)
  require every node in nodes { dag.has_node(node) }
  claim sequences.sum(sequence => members_in(sequence, nodes)) == nodes.size

  prove every sequence in sequences {
    members_in(sequence, nodes) == nodes.sum(node => sequence.count_of(node))
  } by {
    members_by_node(sequence, nodes)
  }

  sum_by_rows_or_columns(
    sequences,
    nodes,
    (sequence, node) => sequence.count_of(node),
    sequence => members_in(sequence, nodes),
    _ => 1,
  )
}

proof fn members_by_node(sequence: [Int], nodes: [Int]) {
  require nodes.all_distinct(node => node)
  decreases nodes.size
  claim members_in(sequence, nodes) == nodes.sum(node => sequence.count_of(node))

  if nodes.last() is some(last) {
    rest = nodes[..nodes.size - 1]
    members_by_node(sequence, rest)
    prove members_in(sequence, nodes) == members_in(sequence, rest) + sequence.count_of(last)
  }
}

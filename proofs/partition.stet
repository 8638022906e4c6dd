// What follows from each node's being in just one place.

part of chains

proof fn sequences_share_no_node(dag: Dag, sequences: [List<Int>], one: Int, other: Int) {
  require dag.is_partition(sequences), 0 <= one < other < sequences.size
  claim every node in sequences[one] { not sequences[other].has(node) } by {
    sum_without(sequences, other, sequence => sequence.count_of(node))
  }
}

proof fn sorted_partition_ascends(dag: Dag, sequences: [List<Int>]) {
  require dag.is_partition(sequences)
  require every at in 1..sequences.size { sequences[at - 1][0] <= sequences[at][0] }
  claim first_nodes_ascend(sequences)

  prove every at in 1..sequences.size { sequences[at - 1][0] != sequences[at][0] } by {
    sequences_share_no_node(dag, sequences, at - 1, at)
  }
}

proof fn sequence_repeats_no_node(dag: Dag, sequences: [List<Int>], at: Int) {
  require dag.is_partition(sequences), 0 <= at < sequences.size
  claim sequences[at].all_distinct(node => node)

  prove every node in sequences[at] { sequences[at].count_of(node) <= 1 } by {
    sum_without(sequences, at, sequence => sequence.count_of(node))
  }
}

// Sharing out the nodes among sequences, as chains, paths and a plan's machines all do.

part of chains

// Whether each node appears exactly once, nothing else appears, and no sequence is empty.
pub spec fn Dag.is_partition(self, sequences: [List<Int>]) -> Bool {
  (every sequence in sequences { not sequence.is_empty() })
    and (every sequence in sequences {
      every node in sequence { @has_node(node) }
    })
    and every node in 0..@node_count { appearances(sequences, node) == 1 }
}

pub spec fn appearances(sequences: [List<Int>], node: Int) -> Int {
  sequences.sum(sequence => sequence.count_of(node))
}

pub spec fn first_nodes_ascend(sequences: [List<Int>]) -> Bool {
  every at in 1..sequences.size {
    sequences[at - 1].first() is some(earlier)
      and sequences[at].first() is some(later)
      and earlier < later
  }
}

// Puts each node just after its previous one, or at the start of a sequence if it has none.
fn Dag.link_up(self, previous: [Int?]) -> List<List<Int>> {
  require previous.size == @node_count
  proved require @are_links(previous)
  claim @is_partition(result)
  claim first_nodes_ascend(result)
  claim every sequence in result { follows_links(sequence, previous) }
  claim result.size == @start_count(previous, @node_count)
  claim never panics

  var sequences = List<List<Int>>(), sequence_of = List.filled(@node_count, 0)
  for rank, node in @order {
    invariant every other in 0..@node_count {
      appearances(sequences, other) == if @ranks[other] < rank { 1 } else { 0 }
    }

    invariant every sequence in sequences {
      sequence.size > 0 and @has_node(sequence[0]) and @ranks[sequence[0]] < rank
    }

    invariant sequences.all_distinct(sequence => sequence[0])
    invariant sequences.size == @start_count(previous, rank)

    // A node stays at the end of its sequence until the one that follows it is added.
    invariant every other in 0..@node_count {
      if @ranks[other] >= rank and previous[other] is some(before) and @ranks[before] < rank {
        sequences.get(sequence_of[before])?.last() == before
      }
    }

    proof next_may_start(self, previous, rank)
    if previous[node] is some(before) {
      sequence_of[node] = sequence_of[before]
      sequences[sequence_of[node]].push(node)
    } else {
      sequence_of[node] = sequences.size
      sequences.push([node])
    }
  }

  sequences.sort_by_int(sequence => sequence[0])
  sequences
}

spec fn follows_links(sequence: [Int], previous: [Int?]) -> Bool {
  every at in 1..sequence.size {
    0 <= sequence[at] < previous.size and previous[sequence[at]] == sequence[at - 1]
  }
}

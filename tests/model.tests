// Slow and obvious answers, from the spec's words, and small graphs to ask them of. Nothing here
// calls the package.

import graph
import random

pub data Sample { node_count: Size, edges: List<(Int, Int)> }

// An acyclic graph, from sparse to dense. Its nodes and edges are in no order, and edges may
// repeat.
pub fn random_sample(edit rng: random.Rng, max_nodes: Size) -> Sample {
  node_count = rng.between(2, max_nodes)
  var labels = List.filled_by(node_count, node => node), edges = List<(Int, Int)>()
  rng.shuffle(edit labels)
  span = rng.between(1, node_count)
  for _ in 0..rng.below(3 * node_count) {
    to = rng.between(1, node_count - 1)
    edges.push((labels[rng.between(max(to - span, 0), to - 1)], labels[to]))
  }

  Sample { node_count, edges }
}

// Every graph on these nodes whose edges lead to higher numbers. Any acyclic graph is one of them,
// if its nodes are renumbered.
pub fn all_samples(node_count: Size) -> List<Sample> {
  var pairs = List<(Int, Int)>()
  for to in 0..node_count {
    for from in 0..to { pairs.push((from, to)) }
  }

  subsets(pairs.size).map(chosen => Sample { node_count, edges: chosen.map(at => pairs[at]) })
}

fn subsets(size: Size) -> List<List<Int>> {
  var sets: List<List<Int>> = [[]]
  for member in 0..size { sets.append(sets.map(set => set + [member])) }
  sets
}

// Says, for each two nodes, whether one can follow the other.
pub data Relation { holds: List<List<Bool>> }

pub fn Sample.direct(self) -> Relation {
  var holds = List.filled(@node_count, List.filled(@node_count, false))
  for (from, to) in @edges { holds[from][to] = true }
  Relation { holds }
}

pub fn Sample.reachability(self) -> Relation {
  var holds = @direct().holds
  for via in 0..@node_count {
    for from in 0..@node_count {
      if not holds[from][via] { continue }
      for to in 0..@node_count {
        if holds[via][to] { holds[from][to] = true }
      }
    }
  }

  Relation { holds }
}

pub fn Relation.is_unordered(self, nodes: [Int]) -> Bool {
  Set.of(nodes).size == nodes.size and nodes.all(from => nodes.all(to => not @holds[from][to]))
}

// Whether each of these different nodes can follow the one before it, and the first the last.
pub fn Relation.is_cycle(self, nodes: [Int]) -> Bool {
  not nodes.is_empty()
    and Set.of(nodes).size == nodes.size
    and every at, node in nodes { @holds[node][nodes[(at + 1) % nodes.size]] }
}

// Tries every unordered set.
pub fn Relation.heaviest_weight(self, weights: [Int]) -> i128 {
  var sets: List<List<Int>> = [[]]
  for node in 0..@holds.size {
    sets.append(sets.map(set => set + [node]).filter(set => @is_unordered(set)))
  }

  sets.map(set => total_weight(set, weights)).max() else panic("the empty set is unordered")
}

// The same for larger graphs, by the weighted form of Dilworth's theorem. Each node needs as many
// machines as its weight, and one is saved whenever a machine goes from a node to one that can
// follow it. The graph package's solver finds the most that can be saved.
pub fn Relation.heaviest_weight_by_flow(self, weights: [Int]) -> Int {
  size = @holds.size
  (source, sink) = (2 * size, 2 * size + 1)
  needs = weights.map(weight => u32(max(weight, 0)))
  var edges = List<(Int, Int)>(), capacities = List<u32>()
  for from, row in @holds {
    edges.extend([(source, from), (size + from, sink)])
    capacities.extend([needs[from], needs[from]])
    for to, can_follow in row {
      if not can_follow { continue }
      edges.push((from, size + to))
      capacities.push(u32.max_value())
    }
  }

  network = graph.Network.from_edges(sink + 1, edges) else panic("a small network")
  needs.sum(need => Int(need)) - network.max_flow(source, sink, capacities).total
}

pub fn total_weight(nodes: [Int], weights: [Int]) -> i128 {
  var total: i128 = 0
  for node in nodes { total += weights[node] }
  total
}

// Whether each node is in exactly one sequence, and each member can follow the one before it.
pub fn Relation.is_cover(self, sequences: [List<Int>]) -> Bool {
  sequences.flat_map(sequence => copy sequence).sorted()
      == List.filled_by(@holds.size, node => node)
    and sequences.all(sequence => {
      not sequence.is_empty()
        and every at in 1..sequence.size { @holds[sequence[at - 1]][sequence[at]] }
    })
}

// Tries every way to choose which node follows which. Each node that follows none starts a
// sequence.
pub fn Relation.fewest_sequences(self) -> Int {
  // The sets of nodes, as bits, that could follow the nodes so far.
  var followers = Set.of([0])
  for row in @holds {
    for taken in followers.keys() {
      for to, can_follow in row {
        if can_follow { followers.add(taken | (1 << to)) }
      }
    }
  }

  most = followers.map(taken => Int(u64(taken).count_ones())).max() else panic("0 is there")
  @holds.size - most
}

import chains { Bottleneck, Dag }
import random
import ./model { Sample }

expect Dag.new(0, []).fewest_paths().paths.is_empty()
expect Dag.new(2, []).fewest_paths().paths == [[0], [1]]
expect Dag.new(3, [(2, 0), (0, 1), (2, 1), (2, 0)]).fewest_paths().paths == [[2, 0, 1]]

test "a path can't skip a node, so a crossing takes one more than it does chains" {
  dag = Dag.new(5, [(0, 2), (1, 2), (2, 3), (2, 4)])
  cover = dag.fewest_paths()
  expect cover.paths.size == 3 and dag.fewest_chains().chains.size == 2
  expect cover.bottleneck == Bottleneck { nodes: [0, 1, 3, 4], predecessors: [2] }
}

// Checks the paths and the bottleneck, and returns the number of paths.
fn checked_count(sample: Sample) -> Int {
  cover = Dag.new(sample.node_count, sample.edges).fewest_paths()
  expect sample.direct().is_cover(cover.paths) and cover.paths.is_sorted()

  Bottleneck { nodes, predecessors } = cover.bottleneck
  sources = sample.edges.filter(edge => nodes.has(edge.1)).map(edge => edge.0)
  expect predecessors == Set.of(sources).keys().sorted()
  expect nodes == Set.of(nodes).keys().sorted()
  expect cover.paths.size == nodes.size - predecessors.size
  cover.paths.size
}

test "the paths of every graph of up to five nodes are as few as a full search finds" {
  for sample in model.all_samples(each(0..=5)) {
    expect checked_count(sample) == sample.direct().fewest_sequences()
  }
}

test "the paths of small random graphs are as few as a full search finds" (seed: u32) {
  var rng = random.new(seed)
  sample = model.random_sample(edit rng, 10)
  expect checked_count(sample) == sample.direct().fewest_sequences()
}

test "with an edge wherever one node reaches another, the two modes agree" (seed: u32) {
  var rng = random.new(seed), closure = List<(Int, Int)>()
  sample = model.random_sample(edit rng, 50)
  for from, row in sample.reachability().holds {
    for to, is_reached in row {
      if is_reached { closure.push((from, to)) }
    }
  }

  width = Dag.new(sample.node_count, sample.edges).fewest_chains().chains.size
  expect checked_count(Sample { ..sample, edges: closure }) == width
  expect checked_count(sample) >= width
}

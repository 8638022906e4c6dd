import chains { ChainCover, Dag }
import random
import ./model { Sample }

expect Dag.new(0, []).fewest_chains() == ChainCover { chains: [], unordered: [] }
expect Dag.new(2, []).fewest_chains() == ChainCover { chains: [[0], [1]], unordered: [0, 1] }
expect Dag.new(3, [(2, 0), (0, 1), (2, 1), (2, 0)]).fewest_chains().chains == [[2, 0, 1]]

test "a chain may skip a node that's in another chain" {
  cover = Dag.new(5, [(0, 2), (1, 2), (2, 3), (2, 4)]).fewest_chains()
  expect cover.chains.map(chain => chain.size).sorted() == [2, 3]
  expect cover.unordered == [0, 1] or cover.unordered == [3, 4]
}

test "the widest set needn't be at one depth" {
  cover = Dag.new(6, [(0, 1), (0, 2), (2, 3), (2, 4), (4, 5)]).fewest_chains()
  expect cover.chains.size == 3 and cover.unordered[..2] == [1, 3]
}

test "the longest chain isn't always one of the fewest" {
  cover = Dag.new(6, [(0, 1), (1, 2), (2, 3), (1, 4), (5, 2)]).fewest_chains()
  expect cover.chains == [[0, 1, 4], [5, 2, 3]]
}

// Checks both halves of the answer, and returns their size.
fn checked_width(sample: Sample) -> Int {
  cover = Dag.new(sample.node_count, sample.edges).fewest_chains()
  reachability = sample.reachability()
  expect reachability.is_cover(cover.chains) and reachability.is_unordered(cover.unordered)
  expect cover.chains.size == cover.unordered.size
  expect cover.chains.is_sorted() and cover.unordered.is_sorted()
  cover.chains.size
}

fn check_against_search(sample: Sample) {
  width = checked_width(sample)
  expect width == sample.reachability().fewest_sequences()
  expect width == sample.reachability().heaviest_weight(List.filled(sample.node_count, 1))
}

test "the chains of every graph of up to five nodes are as few as a full search finds" {
  for sample in model.all_samples(each(0..=5)) { check_against_search(sample) }
}

test "the chains of small random graphs are as few as a full search finds" (seed: u32) {
  var rng = random.new(seed)
  check_against_search(model.random_sample(edit rng, 10))
}

test "larger random graphs have as many chains as unordered nodes" (seed: u32) {
  var rng = random.new(seed)
  _ = checked_width(model.random_sample(edit rng, 80))
}

test "README's first example has the chains, paths and sets that it shows" {
  dag = Dag.new(5, [(0, 2), (1, 2), (2, 3), (2, 4)])
  expect dag.fewest_chains() == ChainCover { chains: [[0, 2, 3], [1, 4]], unordered: [0, 1] }
  expect dag.fewest_paths().paths == [[0], [1, 2, 3], [4]]

  heaviest = dag.heaviest_unordered([3, 2, 6, 1, 7])
  expect heaviest.nodes == [3, 4] and heaviest.weight == 8
}

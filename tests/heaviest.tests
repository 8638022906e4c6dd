import chains { Dag, WeightedSet }
import random
import ./model { Sample }

test "one heavy node outweighs the several that it reaches" {
  dag = Dag.new(4, [(0, 1), (0, 2), (0, 3)])
  expect dag.heaviest_unordered([10, 3, 3, 3]) == WeightedSet { nodes: [0], weight: 10 }
  expect dag.heaviest_unordered([8, 3, 3, 3]) == WeightedSet { nodes: [1, 2, 3], weight: 9 }
}

test "a node that's never chosen still orders its neighbors" {
  dag = Dag.new(3, [(0, 1), (1, 2)])
  weights = [4, each(0, -1, Int.min_value()), 5]
  expect dag.heaviest_unordered(weights) == WeightedSet { nodes: [2], weight: 5 }
}

test "with nothing worth choosing, the heaviest set is empty" {
  nothing = WeightedSet { nodes: [], weight: 0 }
  expect Dag.new(0, []).heaviest_unordered([]) == nothing
  expect Dag.new(3, [(0, 1)]).heaviest_unordered([0, -2, 0]) == nothing
}

test "a set's weight that's too large for an Int is exact" {
  most = Int.max_value()
  dag = Dag.new(7, [(0, 3), (1, 3), (2, 3), (3, 4), (3, 5), (3, 6)])
  heaviest = dag.heaviest_unordered([most, most, most - 1, 1, most, most, most])
  expect heaviest == WeightedSet { nodes: [4, 5, 6], weight: 3 * i128(most) }
}

// Checks the set, and returns its weight.
fn checked_weight(sample: Sample, weights: [Int]) -> i128 {
  heaviest = Dag.new(sample.node_count, sample.edges).heaviest_unordered(weights)
  expect sample.reachability().is_unordered(heaviest.nodes)
  expect heaviest.nodes.is_sorted() and heaviest.nodes.all(node => weights[node] > 0)
  expect heaviest.weight == model.total_weight(heaviest.nodes, weights)
  heaviest.weight
}

fn check_heaviest(sample: Sample, weights: [Int]) {
  expect checked_weight(sample, weights) == sample.reachability().heaviest_weight(weights)
}

test "the heaviest set of any four nodes, with ties and zeros, matches a full search" {
  weights = [each(0..3), each(0..3), each(0..3), each(0..3)]
  for sample in model.all_samples(4) { check_heaviest(sample, weights) }
}

test "the heaviest set with small random weights matches a full search" (seed: u32) {
  var rng = random.new(seed)
  sample = model.random_sample(edit rng, 12)
  check_heaviest(sample, List.filled_by(sample.node_count, _ => rng.between(-3, 9)))
}

test "the heaviest set with any weights matches a full search" (seed: u32, weights: [Int; 10]) {
  var rng = random.new(seed)
  sample = model.random_sample(edit rng, 10)
  check_heaviest(sample, weights[..sample.node_count])
}

type Spread = with_ties | mostly_zero | even | lopsided

fn random_weight(edit rng: random.Rng, spread: Spread) -> Int {
  match spread {
    :with_ties => rng.between(-1, 3)
    :mostly_zero => if rng.below(5) == 0 { rng.below(100) } else { 0 }
    :even => rng.below(1 << 30)
    :lopsided => 1 << rng.below(31)
  }
}

test "larger heaviest sets weigh what the graph package's solver says" (seed: u32, spread: Spread) {
  var rng = random.new(seed)
  sample = model.random_sample(edit rng, 120)
  weights = List.filled_by(sample.node_count, _ => random_weight(edit rng, spread))
  expected = sample.reachability().heaviest_weight_by_flow(weights)
  expect checked_weight(sample, weights) == expected

  // That solver has only 32 bits, but the answer has to grow in step with the weights.
  factor = (1 << 32) + 1
  expect checked_weight(sample, weights.map(weight => weight * factor)) == i128(expected) * factor
}

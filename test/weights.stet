// Runs heaviest_unordered on large graphs with unequal weights. Their shapes allow the answer to
// be worked out in a simpler way, with no flows.

import chains { Dag }
import random
import ../bench/shapes { Shape }
import ./support/checks { Limits }

data Case { shape: Shape, weights: List<Int>, expected: i128 }

// Each case takes a few seconds at most. In quadratic time, a deep one takes many minutes.
const limits = Limits { time: 60s }

// Checks a case with its nodes and edges in a random order.
fn check(name: Str, case: Case) {
  labels = case.shape.random_labels()
  var weights = List.filled(labels.size, 0)
  for node, label in labels { weights[label] = case.weights[node] }
  check_as_given(name, Case {
    shape: case.shape.scrambled(labels),
    weights,
    expected: case.expected,
  })
}

fn check_as_given(name: Str, case: Case) {
  dag = Dag.new(case.shape.node_count, case.shape.edges)
  found = limits.run(name, () => dag.heaviest_unordered(case.weights).weight)
  if found != case.expected { panic("{name}: expected {case.expected}, but found {found}") }
}

// An unordered set in a grid has at most one node from each row, and each is to the left of those
// in the rows above.
fn grid(rows: Size, columns: Size, weights: [Int]) -> Case {
  // The heaviest set in the rows so far, among the nodes from each column on.
  var heaviest = List.filled(columns + 1, i128(0))
  for row in weights.chunks(columns) {
    above = copy heaviest
    for column in reverse 0..columns {
      without = max(above[column], heaviest[column + 1])
      heaviest[column] = max(without, above[column + 1] + row[column])
    }
  }

  Case { shape: shapes.grid(rows, columns), weights, expected: heaviest[0] }
}

// An unordered set in a zigzag has at most one node from each run of edges in the same direction.
fn zigzag(pattern: [Bool], weights: [Int]) -> Case {
  // The heaviest set so far that has no node in the current run, and the heaviest that may have
  // one.
  var free: i128 = 0, taken: i128 = 0
  for node, weight in weights {
    with_node = free + weight
    is_turn = node > 0 and pattern[(node - 1) % pattern.size] != pattern[node % pattern.size]
    if is_turn { free = taken }
    taken = max(taken, with_node)
  }

  Case { shape: shapes.zigzag(weights.size, pattern), weights, expected: taken }
}

// Some nodes of which the first reaches all the others, and all the others reach the last.
data Block { first: Int, last: Int, heaviest: i128 }

// Joins random blocks until one is left, either end to end or side by side between two more nodes.
fn series_parallel(edit rng: random.Rng, weights: [Int]) -> Case {
  var blocks = List.filled_by(weights.size / 3, node => single(node, weights))
  var edges = List<(Int, Int)>(), unused = blocks.size
  while blocks.size > 1 {
    one = blocks.swap_remove(rng.below(blocks.size))
    other = blocks.swap_remove(rng.below(blocks.size))
    if rng.below(2) == 0 {
      edges.push((one.last, other.first))
      blocks.push(Block { ..one, last: other.last, heaviest: max(one.heaviest, other.heaviest) })
    } else {
      (first, last) = (unused, unused + 1)
      unused += 2
      edges.extend([(first, one.first), (first, other.first), (one.last, last), (other.last, last)])
      heaviest = max(one.heaviest + other.heaviest, i128(max(weights[first], weights[last])))
      blocks.push(Block { first, last, heaviest })
    }
  }

  shape = Shape { node_count: unused, edges }
  Case { shape, weights: weights[..unused], expected: blocks[0].heaviest }
}

fn single(node: Int, weights: [Int]) -> Block {
  Block { first: node, last: node, heaviest: max(weights[node], 0) }
}

// The lightest nodes are in the middle, which sends machines a long way.
fn valley(size: Size) -> List<Int> { List.filled_by(size, node => (node - size / 2).abs()) }

fn hill(size: Size) -> List<Int> { valley(size).map(depth => size - depth) }

// A few slopes, from each random height to the next.
fn slopes(edit rng: random.Rng, size: Size) -> List<Int> {
  heights = List.filled_by(rng.between(3, 6), _ => rng.below(size))
  length = size.ceil_div(heights.size - 1)
  List.filled_by(size, node => {
    (start, end) = (heights[node / length], heights[node / length + 1])
    start + (end - start) * (node % length) / length
  })
}

fn random_zigzag(edit rng: random.Rng, size: Size) -> Case {
  var pattern = List.filled_by(rng.below(3), _ => rng.below(2) == 0) + [true, false]
  rng.shuffle(edit pattern)
  case = zigzag(pattern, slopes(edit rng, size))
  Case { ..case, shape: case.shape.reordered(edit rng) }
}

// A quarter of these are negative, and a few of the others add up to more than an Int can hold.
fn huge(edit rng: random.Rng, size: Size) -> List<Int> {
  List.filled_by(size, _ => rng.below(Int.max_value()) * if rng.below(4) == 0 { -1 } else { 1 })
}

fn main() {
  var rng = random.new(7)

  // This takes quadratic time if least_traffic puts its two kinds of arc in the other order.
  check("tall grid, valley", grid(300_000, 3, valley(900_000)))

  check("square grid, valley", grid(300, 300, valley(90_000)))
  check("square grid, huge", grid(300, 300, huge(edit rng, 90_000)))
  check("narrow grid, huge", grid(10, 10_000, huge(edit rng, 100_000)))
  check("series-parallel, valley", series_parallel(edit rng, valley(500_000)))
  weights = huge(edit rng, 500_000)
  check("series-parallel, huge", series_parallel(edit rng, weights))

  // The spare machines from one slope have a long row of small demands to meet on the other.
  check_as_given("zigzag, hill", zigzag([true, false], hill(300_000)))
  for draw in 0..30 {
    check_as_given("random zigzag {draw}", random_zigzag(edit rng, 300_000))
  }

  // The slowest shape that's known, at a size that it can manage.
  check("narrow grid, valley", grid(10, 5_000, valley(50_000)))
}

// Runs the built package on large graphs whose answers are known. On the deep ones, recursion would
// run out of stack, a transitive closure would run out of memory, and quadratic time would be
// hours.

import chains { Dag }
import ../bench/shapes { Shape }

data Expected { chains: Int, paths: Int }

// Edges in a regular order flatter max_flow, so each graph is tried in a random order too.
fn check(name: Str, shape: Shape, expected: Expected) {
  check_as_given(name, shape, expected)
  check_as_given("scrambled {name}", shape.scrambled(shape.random_labels()), expected)
}

fn check_as_given(name: Str, shape: Shape, expected: Expected) {
  dag = Dag.new(shape.node_count, shape.edges)
  found = Expected { chains: dag.fewest_chains().chains.size, paths: dag.fewest_paths().paths.size }
  if found != expected { panic("{name}: expected {expected}, but found {found}") }

  heaviest = dag.heaviest_unordered(List.filled(shape.node_count, Int.max_value()))
  if heaviest.weight != i128(Int.max_value()) * expected.chains { panic("{name}: wrong weight") }
}

fn main() {
  check("path", shapes.path(1_000_000), Expected { chains: 1, paths: 1 })
  check("grid", shapes.grid(400, 500), Expected { chains: 400, paths: 400 })
  check("hourglass", shapes.hourglass(900_000, 3), Expected { chains: 300_000, paths: 599_997 })
  check("comb", shapes.comb(1_000_000), Expected { chains: 250_000, paths: 499_999 })

  // By Sperner's theorem, the widest layer has the subsets of half the size.
  check("subsets", shapes.subsets(16), Expected { chains: 12_870, paths: 12_870 })

  // Each odd number starts a chain of its doubles, and none in the upper half divides another.
  check("divisors", shapes.divisors(100_000), Expected { chains: 50_000, paths: 50_000 })

  // Machines have to go from the heavy start of this path to its heavier end.
  path = shapes.path(1_000_000)
  weights = List.filled_by(path.node_count, node => (node - 499_999).abs())
  heaviest = Dag.new(path.node_count, path.edges).heaviest_unordered(weights)
  if heaviest.nodes != [999_999] { panic("valley: wrong set") }
}

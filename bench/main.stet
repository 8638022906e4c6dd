// Times each call on large graphs of many shapes. Its argument is the number of nodes.

import chains { Dag }
import random
import ./shapes { Shape }

fn main() -> u8 {
  size = Env.args().first()?.to_int() else 0
  if size < 1000 {
    Log.line("give the number of nodes, which has to be at least 1000")
    return 2
  }

  print_row("milliseconds", ["edges", "width", "new", "chains", "paths", "random", "valley"])
  time_calls("path", shapes.path(size))
  time_calls("square grid", shapes.grid(size.isqrt(), size.isqrt()))
  time_calls("narrow grid", shapes.grid(10, size / 10))
  time_calls("random", shapes.band(size, size, 3))
  time_calls("narrow band", shapes.band(size, 20, 3))
  time_calls("wide band", shapes.band(size, 1000, 3))
  time_calls("narrow layers", shapes.layers(size, 10, 3))
  time_calls("wide layers", shapes.layers(size, 1000, 3))
  time_calls("hourglass", shapes.hourglass(size, 3))
  time_calls("comb", shapes.comb(size))
  time_calls("narrow braid", shapes.braid(size, 10, 2))
  time_calls("wide braid", shapes.braid(size, 1000, 2))
  0
}

// The last two columns are heaviest_unordered, with random weights and with the lightest nodes in
// the middle, which sends machines a long way.
fn time_calls(name: Str, shape: Shape) {
  var rng = random.new(4), edges = copy shape.edges

  // Edges in a regular order would flatter max_flow.
  rng.shuffle(edit edges)
  random_weights = List.filled_by(shape.node_count, _ => rng.below(1_000_000))
  valley_weights = List.filled_by(shape.node_count, node => (node - shape.node_count / 2).abs())

  var start = Clock.monotonic(), times = List<Int>()
  dag = Dag.new(shape.node_count, edges)
  times.push(lap(edit start))
  width = dag.fewest_chains().chains.size
  times.push(lap(edit start))
  _ = dag.fewest_paths()
  times.push(lap(edit start))
  for weights in [random_weights, valley_weights] {
    _ = dag.heaviest_unordered(weights)
    times.push(lap(edit start))
  }

  print_row(name, ([edges.size, width].list() + times).map(number => "{number}"))
}

fn lap(edit start: MonotonicTime) -> Int {
  now = Clock.monotonic()
  (now - replace(edit start, now)).ms()
}

fn print_row(name: Str, cells: [Text]) {
  Console.print(name.pad_end(14) + cells.map(cell => cell.pad_start(9)).join(""))
  _ = Stdout.flush()
}

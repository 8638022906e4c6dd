// Times the slowest graphs that are known, which take quadratic time. Its argument is the number of
// nodes in a strip.

import chains { Dag }

// The edges of a long strip, in which each group of `period` nodes has the same links.
fn strip(size: Size, period: Size, links: [(Int, Int)]) -> List<(Int, Int)> {
  var edges = List<(Int, Int)>()
  for group in 0..size / period {
    for (from, to) in links {
      start = group * period
      if start + to < size { edges.push((start + from, start + to)) }
    }
  }

  edges
}

// Sources join every third node in the first half, and sinks leave them in the second.
fn time_chains(size: Size) {
  var edges = strip(size, 3, [(0, 1), (0, 3), (1, 7), (2, 4)])
  for group in 0..size / 3 {
    edges.push(if group < size / 6 { (size + group, 3 * group) } else { (3 * group, size + group) })
  }

  dag = Dag.new(size + size / 3, edges)
  start = Clock.monotonic()
  _ = dag.fewest_chains()
  Console.print("fewest_chains, {dag.node_count} nodes: {(Clock.monotonic() - start).ms()} ms")
}

// The weights fall steadily and then rise.
fn time_heaviest(size: Size) {
  dag = Dag.new(size, strip(size, 2, [(0, 3), (0, 2), (1, 3), (1, 5)]).reversed())
  start = Clock.monotonic()
  _ = dag.heaviest_unordered(List.filled_by(size, node => (node - size / 2).abs()))
  Console.print("heaviest_unordered, {size} nodes: {(Clock.monotonic() - start).ms()} ms")
}

fn main() -> u8 {
  size = Env.args().first()?.to_int() else 0
  if size < 1000 {
    Log.line("give the number of nodes, which has to be at least 1000")
    return 2
  }

  time_chains(size)
  time_heaviest(size)
  0
}

// Runs fewest_chains on long ladders. A crowd of machines has to go a long way, and there are many
// routes of almost the same length.

import chains { Dag }
import random
import ../bench/shapes { Shape }
import ./support/checks { Limits }

// Each small stride divides the number of sources, which is a sixth of this.
const size = 216_000

// Each ladder takes a few seconds at most. In quadratic time, one takes over a minute.
const limits = Limits { time: 40s }

// A chain from each source to a sink covers all but the second rail, which takes as many more as
// its stride. The sinks and the last nodes of that rail are unordered, so fewer won't do.
fn check(name: Str, ladder: Shape, second_stride: Int) {
  dag = Dag.new(ladder.node_count, ladder.edges)
  cover = limits.run(name, () => dag.fewest_chains())
  if cover.chains.size != size / 6 + second_stride { panic("{name}: wrong number of chains") }
}

fn main() {
  ladder = shapes.ladder(size, (1, 2))
  check("scrambled ladder", ladder.scrambled(ladder.random_labels()), 2)

  var rng = random.new(8)
  for draw in 0..12 {
    strides: (Size, Size) = (rng.between(1, 4), rng.between(1, 4))
    check("random ladder {draw}", shapes.ladder(size, strides).reordered(edit rng), strides.1)
  }
}

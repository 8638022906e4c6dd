// Draws large requests of the kinds that the owner plans every day. Each has to take seconds,
// whatever its costs, its mode, its spare machines and the order of its jobs and edges.
//
// cheapest_plan checks its own answer by the prices, so a plan that comes back is the cheapest.
//
// All the draws together take over a minute in the tests' build, which is too long for one script.
// So test/drawn_parts.stet runs the separate parts, and test/drawn_timetables.stet runs the rest.

import chains { Costs, Dag, Mode }
import random
import ../../bench/requests { fewest_machines }
import ../../bench/shapes { Shape }
import ./checks { Limits }

pub type Kind = timetable | two_shifts | depot | separate_parts

// The slowest takes about 7 s, and most take less than 1.
const limits = Limits { time: 30s }

const draws_of_each_kind = 8

fn draw_timetable(edit rng: random.Rng, size: Size) -> Shape {
  shortest = if rng.below(2) == 0 { 1 } else { rng.between(2, 30) }
  shapes.steps(size, shortest, shortest + rng.between(1, 7))
}

fn draw_part(edit rng: random.Rng) -> Shape {
  (choice, size) = (rng.below(3), rng.between(2, 12))
  match choice {
    0 => draw_timetable(edit rng, size)
    1 => shapes.two_shifts(size, rng.between(2, 8))
    else => shapes.hub(size)
  }
}

fn draw_shape(edit rng: random.Rng, kind: Kind) -> Shape {
  match kind {
    :timetable => draw_timetable(edit rng, 80_000)
    :two_shifts => shapes.two_shifts(80_000, rng.between(2, 8))
    :depot => shapes.hub(80_000)
    :separate_parts => {
      part = draw_part(edit rng)
      part.repeated(320_000 / part.node_count)
    }
  }
}

// The costs are all equal, or have many ties, or have few.
fn draw_list(edit rng: random.Rng, size: Size) -> List<Int> {
  lowest = [0, 1, 1000][rng.below(3)]
  highest = lowest + [0, 2, 1000, 1 << 40][rng.below(4)]
  List.filled_by(size, _ => rng.between(lowest, highest))
}

fn draw_costs(edit rng: random.Rng, shape: Shape) -> Costs {
  var costs = Costs { edges: draw_list(edit rng, shape.edges.size) }
  if rng.below(2) == 0 { costs.starts = draw_list(edit rng, shape.node_count) }
  if rng.below(2) == 0 { costs.ends = draw_list(edit rng, shape.node_count) }
  costs
}

fn check_draw(kind: Kind, seed: Int) {
  var rng = random.new(seed), shape = draw_shape(edit rng, kind).reordered(edit rng)
  if rng.below(3) == 0 { shape = shape.scrambled(shape.random_labels()) }
  (dag, costs) = (Dag.new(shape.node_count, shape.edges), draw_costs(edit rng, shape))

  // Any eight seeds in a row have both modes, with no spare machines, one, a tenth more and plenty.
  mode = Mode.all[seed % 2]
  fewest = fewest_machines(dag, mode)
  available = fewest + [0, 1, fewest.ceil_div(10), shape.node_count][seed / 2 % 4]
  _ = limits.run("{kind}, draw {seed}", () => dag.cheapest_plan(costs, mode, available))
}

pub fn check(kinds: [Kind]) {
  for kind in kinds {
    for draw in 0..draws_of_each_kind { check_draw(kind, Int(kind) * draws_of_each_kind + draw) }
  }
}

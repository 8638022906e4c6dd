// Times cheapest_plan on a timetable, and on graphs of many shapes. Its argument is the number of
// jobs in those graphs.

import chains { Costs, Dag, Mode }
import ./buses
import ./requests { fewest_machines, random_costs }
import ./shapes { Shape }

fn main() -> u8 {
  size = Env.args().first()?.to_int() else 0
  if size < 2000 {
    Log.line("give the number of jobs, which has to be at least 2000")
    return 2
  }

  Console.print(
    "milliseconds with the fewest machines, a tenth more, and as many as there are jobs"
  )
  (timetable, costs) = buses.timetable(1000)
  time_plans("timetable", timetable, costs)
  time_shape("path", shapes.path(size))
  time_shape("square grid", shapes.grid(size.isqrt(), size.isqrt()))
  time_shape("random", shapes.band(size, size, 5))
  time_shape("narrow band", shapes.band(size, 20, 5))
  time_shape("wide band", shapes.band(size, 1000, 5))
  time_shape("narrow layers", shapes.layers(size, 10, 5))
  time_shape("wide layers", shapes.layers(size, 1000, 5))
  time_shape("hourglass", shapes.hourglass(size, 13))
  time_shape("comb", shapes.comb(size))
  time_shape("braid", shapes.braid(size, 10, 4))
  time_shape("regular steps", shapes.steps(size, 1, 5))
  time_shape("two shifts", shapes.two_shifts(size, 5))
  time_shape("depot", shapes.hub(size))
  time_shape("rounds of ten", shapes.path(10).repeated(size / 10))
  0
}

fn time_shape(name: Str, shape: Shape) {
  time_plans("{name}, positive", shape, random_costs(shape, 0, 1000))
  time_plans("{name}, huge", shape, random_costs(shape, -(1 << 61), 1 << 61))
  time_plans("{name}, negative", shape, random_costs(shape, -1000, 0))
  time_plans("{name}, zero", shape, random_costs(shape, 0, 0))
}

fn time_plans(name: Str, shape: Shape, costs: Costs) {
  dag = Dag.new(shape.node_count, shape.edges)
  var row = "{name.pad_end(24)}{"{shape.edges.size}".pad_start(8)} edges"
  for mode in Mode.all {
    row += mode.name.pad_start(10)
    fewest = fewest_machines(dag, mode)
    for available in [fewest, fewest + fewest.ceil_div(10), shape.node_count] {
      start = Clock.monotonic()
      _ = dag.cheapest_plan(costs, mode, available)
      row += "{(Clock.monotonic() - start).ms()}".pad_start(7)
    }
  }

  Console.print(row)
  _ = Stdout.flush()
}

// A day of bus trips between random places in a town. Times and costs are in seconds.

import chains { Costs }
import random
import ./shapes { Shape }

data Place { x: Int, y: Int }
data Trip { from: Place, to: Place, leaves: Int, arrives: Int }

const depot = Place { x: 0, y: 0 }

fn random_place(edit rng: random.Rng) -> Place {
  Place { x: rng.between(-600, 600), y: rng.between(-600, 600) }
}

fn drive(from: Place, to: Place) -> Int { (from.x - to.x).abs() + (from.y - to.y).abs() }

// A trip has an edge to each one that its bus could get to in time, which costs the empty running.
// 1,000 trips have about 450,000 edges.
pub fn timetable(size: Size) -> (Shape, Costs) {
  var rng = random.new(9)
  trips = List.filled_by(size, _ => {
    (from, to, leaves) = (random_place(edit rng), random_place(edit rng), rng.below(20 * 3600))
    Trip { from, to, leaves, arrives: leaves + 1200 + 2 * drive(from, to) }
  })

  var edges = List<(Int, Int)>(), edge_costs = List<Int>()
  for from, earlier in trips {
    for to, later in trips {
      empty_running = drive(earlier.to, later.from)
      if earlier.arrives + empty_running > later.leaves { continue }
      edges.push((from, to))
      edge_costs.push(empty_running)
    }
  }

  starts = trips.map(trip => drive(depot, trip.from))
  ends = trips.map(trip => drive(trip.to, depot))
  (Shape { node_count: size, edges }, Costs { edges: edge_costs, starts, ends })
}

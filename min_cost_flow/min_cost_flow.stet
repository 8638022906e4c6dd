// Finds the cheapest flow through an acyclic network. That's a minimum cost flow problem, and this
// solves it by cost scaling. Nothing here is proved, so a caller should check the answer by its
// prices.
//
// It finds a flow that's cheapest to within a tolerance on each arc, and then mends that flow for
// finer and finer tolerances. Each round of mending works on the whole network at once. A method
// that improves one route at a time takes quadratic time on long, regular timetables.
//
// graph.Network.min_cost_flow isn't used, since its costs have only 32 bits and can't be negative,
// and it gives no prices.

part residual, repricing, pushing

import ./frontier { Frontier, Visit }

// An arc has to lead to a vertex with a higher number. Each unit of flow pays the cost.
pub data Arc {
  from: u32,
  to: u32,
  cost: i128,
  capacity: u32 = u32.max_value(),
  // The amount to start from. A good guess saves time, and needn't meet the supplies.
  guess: u32 = 0,
}

// The amount on each arc, and a price at each vertex. No arc with room costs less than the rise in
// price along it, and no arc with flow costs more. So no other flow is cheaper.
pub data Optimum { flows: List<Int>, prices: List<i128> }

// Each tolerance is a 32nd of the one before. That was a little quicker than a 16th or a 64th.
const bits_per_step = 5

// Finds the cheapest flow that takes its supply from each vertex, or brings that much to it if it's
// negative. There has to be such a flow.
pub fn cheapest_flow(supplies: [Int], arcs: [Arc]) -> Optimum {
  require supplies.sum() == 0, arcs.all(arc => arc.from < arc.to)

  // With this many bits, a tolerance of 1 on each arc of a cycle adds up to less than a whole cost.
  fraction_bits = supplies.size.bit_width()
  var network = Residual.new(supplies, arcs, fraction_bits)
  var tolerance = Tolerance { bits: fraction_bits + cost_bits(arcs) }
  while tolerance.bits > 0 {
    tolerance.bits = max(tolerance.bits - bits_per_step, 0)
    network.tighten(tolerance)
    network.balance(tolerance)
    prices = network.exact_prices(fraction_bits) else continue
    return Optimum { flows: network.flows(arcs), prices }
  }

  panic("the finest tolerance has exact prices")
}

// The number of bits in the largest cost, and at least 1.
fn cost_bits(arcs: [Arc]) -> Int {
  var bits = 1
  for arc in arcs {
    while arc.cost.abs() >> bits > 0 { bits += 1 }
  }

  bits
}

// Sends every surplus to a shortage, and keeps each markup within the tolerance. Every round finds
// at least one path, so this ends.
//
// A search leads each surplus to just its nearest shortage, which is slow if that's the same one
// for them all. So the next one is from the other side, and leads each shortage to a surplus.
fn Residual.balance(edit self, tolerance: Tolerance) {
  while @surpluses.any(surplus => surplus > 0) {
    @advance(tolerance)
    @flip()
    @advance(tolerance)
    @push_to_neighbors(tolerance)
    @flip()
  }
}

fn Residual.advance(edit self, tolerance: Tolerance) {
  visited = @open_paths(tolerance)
  @send_along_paths()
  @carry_together(visited)
}

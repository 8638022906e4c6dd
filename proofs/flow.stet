// How much flows into a vertex and out of it, for max_flow's proofs and for its callers'.

// The flow into a vertex, and out of it, along the first `count` arcs.
pub spec fn inflow(arcs: [(Int, Int)], flows: [i128], count: Int, vertex: Int) -> Int {
  if not (0 < count <= min(arcs.size, flows.size)) { return 0 }
  inflow(arcs, flows, count - 1, vertex)
    + if arcs[count - 1].1 == vertex { flows[count - 1] } else { 0 }
}

pub spec fn outflow(arcs: [(Int, Int)], flows: [i128], count: Int, vertex: Int) -> Int {
  if not (0 < count <= min(arcs.size, flows.size)) { return 0 }
  outflow(arcs, flows, count - 1, vertex)
    + if arcs[count - 1].0 == vertex { flows[count - 1] } else { 0 }
}

// Changing the flow on one arc only makes a difference at its two ends.
pub proof fn one_arc_changes(
  arcs: [(Int, Int)],
  before: [i128],
  after: [i128],
  arc: Int,
  count: Int,
  vertex: Int,
) {
  require before.size == arcs.size,
    after.size == arcs.size,
    0 <= arc < arcs.size,
    0 <= count <= arcs.size
  require every other in 0..arcs.size { other == arc or after[other] == before[other] }
  decreases count

  spec change = if arc < count { after[arc] - before[arc] } else { 0 }
  claim inflow(arcs, after, count, vertex) - inflow(arcs, before, count, vertex)
    == if arcs[arc].1 == vertex { change } else { 0 }
  claim outflow(arcs, after, count, vertex) - outflow(arcs, before, count, vertex)
    == if arcs[arc].0 == vertex { change } else { 0 }

  if count > 0 { one_arc_changes(arcs, before, after, arc, count - 1, vertex) }
}

// A vertex's totals are at least the flow on any one of its arcs, and are zero if none has any.
pub proof fn totals_cover_each_arc(arcs: [(Int, Int)], flows: [i128], count: Int, vertex: Int) {
  require flows.size == arcs.size, 0 <= count <= arcs.size, every flow in flows { flow >= 0 }
  decreases count

  spec arriving = inflow(arcs, flows, count, vertex)
  spec leaving = outflow(arcs, flows, count, vertex)
  claim every arc in 0..count {
    if arcs[arc].1 == vertex { flows[arc] <= arriving }
  }

  claim every arc in 0..count {
    if arcs[arc].0 == vertex { flows[arc] <= leaving }
  }

  claim arriving >= 0 and leaving >= 0
  claim arriving == 0 or any arc in 0..count { arcs[arc].1 == vertex and flows[arc] > 0 }
  claim leaving == 0 or any arc in 0..count { arcs[arc].0 == vertex and flows[arc] > 0 }

  if count > 0 { totals_cover_each_arc(arcs, flows, count - 1, vertex) }
}

// The flow from the vertices before this one to it or to later ones, along the first `count` arcs.
spec fn crossing(arcs: [(Int, Int)], flows: [i128], count: Int, vertex: Int) -> Int {
  if not (0 < count <= min(arcs.size, flows.size)) { return 0 }
  crossing(arcs, flows, count - 1, vertex)
    + if arcs[count - 1].0 < vertex <= arcs[count - 1].1 { flows[count - 1] } else { 0 }
}

proof fn crossing_steps(arcs: [(Int, Int)], flows: [i128], count: Int, vertex: Int) {
  require flows.size == arcs.size, 0 <= count <= arcs.size, every flow in flows { flow >= 0 }
  require every arc in arcs { 0 <= arc.0 < arc.1 }
  decreases count

  spec passing = crossing(arcs, flows, count, vertex) - inflow(arcs, flows, count, vertex)
  claim passing >= 0
  claim crossing(arcs, flows, count, vertex + 1) == passing + outflow(arcs, flows, count, vertex)
  claim crossing(arcs, flows, count, 0) == 0

  if count > 0 { crossing_steps(arcs, flows, count - 1, vertex) }
}

// Arcs only lead forward, so if no vertex adds more than 2^63, the flow grows by no more than that
// from one vertex to the next.
pub proof fn totals_are_limited(arcs: [(Int, Int)], flows: [i128], vertex: Int) {
  require flows.size == arcs.size, every flow in flows { flow >= 0 }
  require vertex >= 0, every arc in arcs { 0 <= arc.0 < arc.1 }
  require every each in 0..=vertex {
    outflow(arcs, flows, arcs.size, each) <= inflow(arcs, flows, arcs.size, each) + (1 << 63)
  }

  claim inflow(arcs, flows, arcs.size, vertex) <= vertex * (1 << 63)

  prove every each in 0..=vertex { crossing(arcs, flows, arcs.size, each) <= each * (1 << 63) } by {
    crossing_steps(arcs, flows, arcs.size, each - 1)
  }
}

// If the arcs with flow that start at some vertices are those that end at some others, as much
// leaves the first as arrives at the second.
pub proof fn leaving_is_arriving(
  arcs: [(Int, Int)],
  flows: [i128],
  count: Int,
  starts: [Bool],
  ends: [Bool],
) {
  require flows.size == arcs.size, 0 <= count <= arcs.size, ends.size == starts.size
  require every arc, (from, to) in arcs {
    0 <= from < starts.size
      and 0 <= to < ends.size
      and (flows[arc] == 0 or starts[from] == ends[to])
  }

  decreases count
  claim range_list(0, starts.size)
      .sum(vertex => if starts[vertex] { outflow(arcs, flows, count, vertex) } else { 0 })
    == range_list(0, starts.size)
      .sum(vertex => if ends[vertex] { inflow(arcs, flows, count, vertex) } else { 0 })

  if count > 0 {
    leaving_is_arriving(arcs, flows, count - 1, starts, ends)
    sum_differs_at(
      range_list(0, starts.size),
      arcs[count - 1].0,
      vertex => if starts[vertex] { outflow(arcs, flows, count, vertex) } else { 0 },
      vertex => if starts[vertex] { outflow(arcs, flows, count - 1, vertex) } else { 0 },
    )
    sum_differs_at(
      range_list(0, starts.size),
      arcs[count - 1].1,
      vertex => if ends[vertex] { inflow(arcs, flows, count, vertex) } else { 0 },
      vertex => if ends[vertex] { inflow(arcs, flows, count - 1, vertex) } else { 0 },
    )
  }
}

// All the flow arrives somewhere.
pub proof fn inflows_add_up(arcs: [(Int, Int)], flows: [i128], count: Int, size: Int) {
  require flows.size == arcs.size, 0 <= count <= arcs.size, every arc in arcs { 0 <= arc.1 < size }
  decreases count
  claim range_list(0, size).sum(vertex => inflow(arcs, flows, count, vertex))
    == flows[..count].sum()

  if count > 0 {
    inflows_add_up(arcs, flows, count - 1, size)
    sum_differs_at(
      range_list(0, size),
      arcs[count - 1].1,
      vertex => inflow(arcs, flows, count, vertex),
      vertex => inflow(arcs, flows, count - 1, vertex),
    )
  }
}

// What leaves a vertex is at least the flow on any two of its arcs.
pub proof fn outflow_covers_two_arcs(
  arcs: [(Int, Int)],
  flows: [i128],
  count: Int,
  one: Int,
  other: Int,
) {
  require flows.size == arcs.size, every flow in flows { flow >= 0 }
  require 0 <= one < other < count <= arcs.size, arcs[one].0 == arcs[other].0
  decreases count
  claim flows[one] + flows[other] <= outflow(arcs, flows, count, arcs[one].0)

  if other < count - 1 { outflow_covers_two_arcs(arcs, flows, count - 1, one, other) }
}

// Part of the flows has no more leaving a vertex, and as much arriving if it has all of its arcs.
pub proof fn totals_of_part(
  arcs: [(Int, Int)],
  part: [i128],
  flows: [i128],
  count: Int,
  vertex: Int,
) {
  require part.size == arcs.size, flows.size == arcs.size, 0 <= count <= arcs.size
  require every arc, (_, to) in arcs {
    part[arc] <= flows[arc] and (to != vertex or part[arc] == flows[arc])
  }

  decreases count
  claim inflow(arcs, part, count, vertex) == inflow(arcs, flows, count, vertex)
  claim outflow(arcs, part, count, vertex) <= outflow(arcs, flows, count, vertex)

  if count > 0 { totals_of_part(arcs, part, flows, count - 1, vertex) }
}

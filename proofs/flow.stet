// How much flows into a vertex and out of it, for the solver's proofs and for its callers'.

// The flow into a vertex, and out of it, along the first `count` arcs.
pub spec fn inflow(arcs: [(Int, Int)], flows: [i128], count: Int, vertex: Int) -> Int {
  if not (0 < count <= min(arcs.size, flows.size)) { return 0 }
  inflow(arcs, flows, count - 1, vertex)
    + if arcs[count - 1].1 == vertex { flows[count - 1] } else { 0 }
}

pub spec fn outflow(arcs: [(Int, Int)], flows: [i128], count: Int, vertex: Int) -> Int {
  if not (0 < count <= min(arcs.size, flows.size)) { return 0 }
  outflow(arcs, flows, count - 1, vertex)
    + if arcs[count - 1].0 == vertex { flows[count - 1] } else { 0 }
}

// Changing the flow on one arc only makes a difference at its two ends.
pub proof fn one_arc_changes(
  arcs: [(Int, Int)],
  before: [i128],
  after: [i128],
  arc: Int,
  count: Int,
  vertex: Int,
) {
  require before.size == arcs.size,
    after.size == arcs.size,
    0 <= arc < arcs.size,
    0 <= count <= arcs.size
  require every other in 0..arcs.size { other == arc or after[other] == before[other] }
  decreases count

  spec change = if arc < count { after[arc] - before[arc] } else { 0 }
  claim inflow(arcs, after, count, vertex) - inflow(arcs, before, count, vertex)
    == if arcs[arc].1 == vertex { change } else { 0 }
  claim outflow(arcs, after, count, vertex) - outflow(arcs, before, count, vertex)
    == if arcs[arc].0 == vertex { change } else { 0 }

  if count > 0 { one_arc_changes(arcs, before, after, arc, count - 1, vertex) }
}

// A vertex's totals are at least the flow on any one of its arcs, and are zero if none has any.
pub proof fn totals_cover_each_arc(arcs: [(Int, Int)], flows: [i128], count: Int, vertex: Int) {
  require flows.size == arcs.size, 0 <= count <= arcs.size, every flow in flows { flow >= 0 }
  decreases count

  spec arriving = inflow(arcs, flows, count, vertex)
  spec leaving = outflow(arcs, flows, count, vertex)
  claim every arc in 0..count {
    if arcs[arc].1 == vertex { flows[arc] <= arriving }
  }

  claim every arc in 0..count {
    if arcs[arc].0 == vertex { flows[arc] <= leaving }
  }

  claim arriving >= 0 and leaving >= 0
  claim arriving == 0 or any arc in 0..count { arcs[arc].1 == vertex and flows[arc] > 0 }
  claim leaving == 0 or any arc in 0..count { arcs[arc].0 == vertex and flows[arc] > 0 }

  if count > 0 { totals_cover_each_arc(arcs, flows, count - 1, vertex) }
}

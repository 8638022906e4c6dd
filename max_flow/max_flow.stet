// Moves supplies to demands along arcs that can carry any amount. That's a maximum flow problem,
// and this solves it by the push-relabel method, in sweeps from the farthest supply to the nearest.
// It's proved to end with the best flow.
//
// graph.Network.max_flow isn't used, since its capacities have only 32 bits.

part spreading, proofs/invariants, proofs/progress

import graph
import ../proofs/flow {
  inflow, outflow, one_arc_changes, totals_are_limited, totals_cover_each_arc,
}

// No balance or flow can be more than all of the supply.
pub const max_amount: i128 = 1 << 93

// The distance of a vertex that has no route to an unmet demand.
const cut_off: u32 = 0xffff_ffff

// How many rounds of sweeps to try before each spread, and before any are patient. An easy problem
// is solved in fewer.
const many_rounds = 16

// The amount on each arc, and whether more supply at each vertex could meet more demand. The
// vertices where it could are one side of a minimum cut. Supply that isn't needed may be left at
// any vertex that it can get to.
pub data Routing { flows: List<i128>, leads_to_demand: List<Bool> }

// Whether the graph package can hold the network, no balance is beyond 2^63, and each arc leads
// to a vertex with a higher number.
pub spec fn is_solvable(balances: [i128], arcs: [(Int, Int)]) -> Bool {
  balances.size <= 1 << 30
    and arcs.size <= 1 << 30
    and (every balance in balances { -(1 << 63) <= balance <= 1 << 63 })
    and every arc in arcs { 0 <= arc.0 < arc.1 < balances.size }
}

// Whether no flow is negative, and each vertex only passes on what it has beyond its own demand.
pub spec fn is_feasible(balances: [i128], arcs: [(Int, Int)], flows: [i128]) -> Bool {
  flows.size == arcs.size
    and (every flow in flows { flow >= 0 })
    and every vertex in 0..balances.size {
      left_at(balances, arcs, flows, vertex) >= 0 or outflow(arcs, flows, arcs.size, vertex) == 0
    }
}

// A vertex's balance after the flows.
pub spec fn left_at(balances: [i128], arcs: [(Int, Int)], flows: [i128], vertex: Int) -> Int {
  (balances.get(vertex) else 0)
    + inflow(arcs, flows, arcs.size, vertex)
    - outflow(arcs, flows, arcs.size, vertex)
}

// Whether the cut has all the unmet demand on one side and all the spare supply on the other, with
// no way to move any across. Then no other flows meet more demand.
pub spec fn is_best(balances: [i128], arcs: [(Int, Int)], routing: Routing) -> Bool {
  Routing { flows, leads_to_demand } = routing
  is_feasible(balances, arcs, flows)
    and leads_to_demand.size == balances.size
    and (every arc, (from, to) in arcs {
      0 <= from < to < balances.size
        and if leads_to_demand[to] {
          leads_to_demand[from]
        } else {
          not leads_to_demand[from] or flows[arc] == 0
        }
    })
    and every vertex, leads in leads_to_demand {
      if leads {
        left_at(balances, arcs, flows, vertex) <= 0
      } else {
        left_at(balances, arcs, flows, vertex) >= 0
      }
    }
}

// Meets as much of the demand as possible. A positive balance is a supply, and a negative one is a
// demand. Each arc has to lead to a vertex with a higher number.
//
// A vertex tries its arcs in the order given, which can matter a great deal to the time.
pub fn route(take balances: List<i128>, arcs: [(Int, Int)]) -> Routing {
  require arcs.all(((from, to)) => 0 <= from < to < balances.size)
  proved require is_solvable(balances, arcs)
  claim is_best(balances, arcs, result)
  claim never panics
  claim terminates

  // The graph package accepts any network that is_solvable does.
  network = graph.Network.undirected(balances.size, arcs) else never
  var preflow = Preflow {
    flows: List.filled(arcs.size, i128(0)),
    distances: List.filled(balances.size, u32(0)),
    next_arcs: List<Size>.filled(balances.size, 0),
    given: proof_only(balances),
    arcs: proof_only(arcs),
    balances,
  }

  prove every vertex in 0..preflow.given.size {
    inflow(arcs, preflow.flows, arcs.size, vertex) == 0
      and outflow(arcs, preflow.flows, arcs.size, vertex) == 0
  }

  // Sweeping makes the distances stale, so they're measured again after this much work. A quarter
  // of what measuring takes was quicker than all of it, on graphs of many shapes.
  work_limit = (preflow.balances.size + 2 * arcs.size) / 4

  // Spreading starts the distances over, so only a limit on it shows that this loop ends. By that
  // limit, the time would be quadratic anyway.
  var round = 0, spreads_left = preflow.balances.size
  loop {
    // The flows stay possible, and each round moves some supply closer or raises a distance.
    invariant preflow.is_sound(network)
    decreases (spreads_left, preflow.work_left())

    var holders = preflow.measure_distances(network)
    if holders.is_empty() { break }

    round = round +% 1

    // Patient sweeps take quadratic time on some networks, and hasty ones do on others, so they
    // take turns.
    patience = if round >= many_rounds and round % 2 == 0 { work_limit } else { 0 }
    preflow.work = 0
    spec measured = preflow.work_left()
    while not holders.is_empty() and preflow.work <= work_limit {
      invariant 0 <= preflow.work_left() <= measured
      invariant preflow.work_left() < measured
        or (preflow.work == 0 and holders.size > 0 and preflow.are_holders(holders))
      decreases (preflow.work_left(), holders.size)

      holders = preflow.sweep(network, holders, patience)
    }

    if round % many_rounds == 0 and spreads_left > 0 {
      preflow.spread(network, holders)
      spreads_left -= 1
    }
  }

  leads_to_demand = preflow.distances.map(distance => distance != cut_off)
  Routing { flows: preflow.flows, leads_to_demand }
}

// A flow that's being worked on, in which supply may wait at any vertex on its way to a demand.
//
// A holder is a vertex that has supply, and isn't cut off. Lists of them have the farthest last.
type Preflow {
  balances: List<i128>,
  flows: List<i128>,
  // A lower bound on the number of steps from each vertex to an unmet demand.
  distances: List<u32>,
  // Where to resume in each vertex's arcs. The earlier ones lead no closer to a demand.
  next_arcs: List<Size>,
  // The vertices that became holders during this sweep, farthest first.
  arrivals: Heap<Arrival> = Heap(),
  // How many arcs have been looked at since the distances were measured. It only decides what
  // is tried next, so it may wrap, though that would take centuries.
  work: Int = 0,
  // The balances and arcs that route was given.
  given: ProofOnly<List<i128>>,
  arcs: ProofOnly<List<(Int, Int)>>,
}

// A holder's distance doesn't change while it waits, so the heap keeps it at hand.
type Arrival { distance: u32, vertex: u32 }

fn is_farther(one: Arrival, other: Arrival) -> Bool {
  (one.distance, one.vertex) > (other.distance, other.vertex)
}

// Supply can go forward along any arc, or backward to cancel the flow that an arc already has.
fn Preflow.is_open(self, from: u32, to: u32, arc: u32) -> Bool { from < to or @flows[arc] > 0 }

// Makes the distances exact, by a breadth-first search back from the demands. Returns the holders.
fn Preflow.measure_distances(edit self, network: graph.Network) -> List<u32> {
  proved require @is_sound(network)
  claim @is_sound(network) and @follows(old self) and @are_holders(result)
  claim @is_measured(network) and @work_left() <= (old self).work_left()
  claim if result.is_empty() {
    every vertex, balance in @balances { balance <= 0 or @distances[vertex] == cut_off }
  }

  claim never panics
  claim terminates

  @distances.fill(cut_off)
  @next_arcs.fill(0)

  var found = List<u32>()
  for vertex, balance in @balances {
    invariant @has_found(found)
    invariant every other, distance in @distances {
      distance == if other < vertex and @balances[other] < 0 { 0 } else { cut_off }
    }

    if balance < 0 {
      @distances[vertex] = 0
      found.push(u32(vertex))
    }
  }

  var done = 0
  while done < found.size {
    invariant @has_found(found), done <= found.size, @is_breadth_first(found, done)
    invariant every other, distance in @distances { distance >= (old @distances)[other] }
    invariant every other, balance in @balances {
      if balance < 0 { @distances[other] == 0 }
    }

    invariant every other in found[..done] {
      @is_searched(network, other, network.successors(other).size)
    }

    decreases @distances.size - done

    vertex = found[done]
    done += 1

    arcs = network.out_edges(vertex)
    for at, neighbor in network.successors(vertex) {
      invariant @has_found(found),
        done <= found.size,
        found[done - 1] == vertex,
        @is_breadth_first(found, done - 1)
      invariant every other, distance in @distances { distance >= (old @distances)[other] }
      invariant every other, balance in @balances {
        if balance < 0 { @distances[other] == 0 }
      }

      invariant every other in found[..done - 1] {
        @is_searched(network, other, network.successors(other).size)
      }

      invariant @is_searched(network, vertex, at)

      if @distances[neighbor] == cut_off and @is_open(neighbor, vertex, arcs[at]) {
        @distances[neighbor] = @distances[vertex] + 1
        found.push(neighbor)
      }
    }
  }

  proof rising_is_progress(old self, self)
  found.retain(vertex => @balances[vertex] > 0)
  found
}

// Moves all supply as close to a demand as it will go, and returns the holders that are left.
//
// The farthest goes first, so supplies that share a long route travel it together. Taken in the
// order that they arrive, they'd travel it one by one, in quadratic time.
//
// For the same reason, a patient sweep tries a stuck holder again at once, so that the little that
// got through waits for the rest. Once the count of work reaches `patience`, stuck ones are left
// for the next sweep.
fn Preflow.sweep(
  edit self,
  network: graph.Network,
  take holders: List<u32>,
  patience: Int,
) -> List<u32> {
  proved require @is_sound(network), @can_give(holders)
  claim @is_sound(network) and @follows(old self) and @can_give(result)
  claim @work_left() <= (old self).work_left()
  claim if result.size > 0 or (holders.size > 0 and (old self).are_holders(holders)) {
    @work_left() < (old self).work_left()
  }

  claim never panics
  claim terminates

  var stuck = List<u32>()
  while @take_farthest(edit holders) is some(vertex) {
    invariant @is_sound(network), @follows(old self), @can_give(holders), @can_give(stuck)
    invariant 0 <= @work_left() <= (old self).work_left()
    invariant @work_left() < (old self).work_left()
      or (stuck.is_empty()
        and if (old holders).size > 0 and (old self).are_holders(old holders) {
          holders.size > 0 and @are_holders(holders)
        })

    decreases (@work_left(), holders.size + @arrivals.size)

    @discharge(network, vertex)
    if @balances[vertex] > 0 {
      @relabel(network, vertex)
      if @distances[vertex] == cut_off { continue }
      if @work < patience { holders.push(vertex) } else { stuck.push(vertex) }
    }
  }

  stuck.sort_by_int(vertex => Int(@distances[vertex]))
  stuck
}

fn Preflow.take_farthest(edit self, edit holders: List<u32>) -> u32? {
  arrival = @arrivals.peek() else return holders.pop()
  if holders.last() is some(holder) and @distances[holder] >= arrival.distance {
    return holders.pop()
  }

  @arrivals.pop(is_farther)?.vertex
}

// Passes as much of a vertex's supply as it can to neighbors that are closer to a demand.
fn Preflow.discharge(edit self, network: graph.Network, vertex: u32) {
  proved require @is_sound(network), @can_give([vertex])
  claim @is_sound(network) and @follows(old self) and @distances == old @distances
  claim @balances[vertex] == 0 or @is_blocked(network, vertex, network.successors(vertex).size)
  claim @has_pushed_or_kept(old self)
  claim never panics

  neighbors = network.successors(vertex)
  arcs = network.out_edges(vertex)
  for at in @next_arcs[vertex]..neighbors.size {
    invariant @is_sound(network), @follows(old self), @has_pushed_or_kept(old self)
    invariant @is_blocked(network, vertex, at)

    @work = @work +% 1
    is_closer = @distances[neighbors[at]] < @distances[vertex]
    if is_closer and @is_open(vertex, neighbors[at], arcs[at]) {
      @push(vertex, neighbors[at], arcs[at])
      if @balances[vertex] == 0 {
        @next_arcs[vertex] = at
        return
      }
    }
  }
}

fn Preflow.push(edit self, from: u32, to: u32, arc: u32) {
  proved require @adds_up(), @arrivals_can_give(), @can_give([from]), @balances.size == @given.size
  proved require is_solvable(@given, @arcs)
  proved require to < @balances.size, from != to, joins(@arcs, arc, from, to)
  proved require @distances.size == @balances.size, @distances[to] < @distances[from]
  claim @adds_up() and @arrivals_can_give() and @follows(old self)
  claim @has_pushed_or_kept(old self)
  claim @balances[from] == 0 or (to < from and @flows[arc] == 0)
  claim every other, flow in old @flows { other == arc or @flows[other] == flow }
  claim never panics

  amount = if from < to { @balances[from] } else { min(@balances[from], @flows[arc]) }
  had_supply = @balances[to] > 0
  @send(from, to, arc, amount)
  if not had_supply and @balances[to] > 0 {
    @arrivals.push(Arrival { distance: @distances[to], vertex: to }, is_farther)
  }

  proof pushing_is_progress(old self, self, from, to, amount)
}

// Moves some of a vertex's supply along an arc, or back against it.
fn Preflow.send(edit self, from: u32, to: u32, arc: u32, amount: i128) {
  proved require @adds_up(), @balances.size == @given.size, is_solvable(@given, @arcs)
  proved require from < @balances.size, to < @balances.size, from != to, joins(@arcs, arc, from, to)
  proved require 0 <= amount <= @balances[from], from < to or amount <= @flows[arc]
  claim @adds_up() and @follows(old self)
  claim @flows[arc] == (old @flows)[arc] + if from < to { amount } else { -amount }
  claim every other, flow in old @flows { other == arc or @flows[other] == flow }
  claim every vertex, balance in old @balances {
    @balances[vertex]
      == balance + if vertex == to { amount } else if vertex == from { -amount } else { 0 }
  }

  claim never panics

  proof amounts_are_limited(self, from)
  proof totals_cover_each_arc(@arcs, @flows, @arcs.size, to)
  @flows[arc] += if from < to { amount } else { -amount }
  @balances[from] -= amount
  @balances[to] += amount

  prove every vertex, balance in @balances {
    balance == left_at(@given, @arcs, @flows, vertex)
      and (balance >= 0 or outflow(@arcs, @flows, @arcs.size, vertex) == 0)
  } by {
    one_arc_changes(@arcs, old @flows, @flows, arc, @arcs.size, vertex)
  }
}

// Raises a vertex's distance to one more than that of its closest open neighbor.
fn Preflow.relabel(edit self, network: graph.Network, vertex: u32) {
  proved require @is_sound(network), @can_give([vertex])
  proved require @is_blocked(network, vertex, network.successors(vertex).size)
  claim @is_sound(network) and @follows(old self)
  claim if (old @distances)[vertex] == cut_off {
    @distances == old @distances
  } else {
    @work_left() < (old self).work_left()
  }

  claim never panics

  neighbors = network.successors(vertex)
  arcs = network.out_edges(vertex)
  var closest = cut_off
  for at, neighbor in neighbors {
    invariant closest >= @distances[vertex]
    invariant every earlier in 0..at {
      if vertex < neighbors[earlier] or @flows[arcs[earlier]] > 0 {
        closest <= @distances[neighbors[earlier]]
      }
    }

    if @distances[neighbor] < closest and @is_open(vertex, neighbor, arcs[at]) {
      closest = @distances[neighbor]
    }
  }

  // No route has as many steps as there are vertices.
  @distances[vertex] = if closest < @distances.size - 1 { closest + 1 } else { cut_off }
  @next_arcs[vertex] = 0
  @work = @work +% neighbors.size
  proof rising_is_progress(old self, self)
}

// Why `route` ends: a distance never falls, and supply only moves to a lower distance.

part of max_flow

// A number that's never negative, and that falls with each push and each rise in a distance.
spec fn Preflow.work_left(self) -> Int {
  range_list(0, @balances.size).sum(vertex => @work_of(vertex))
}

spec fn Preflow.work_of(self, vertex: Int) -> Int {
  work_at(@balances.get(vertex) else 0, @distances.get(vertex) else 0)
}

// Raising a distance adds to the second term, but takes more than that from the first.
spec fn work_at(balance: Int, distance: Int) -> Int {
  (max_amount + 1) * (cut_off - distance) + max(balance, 0) * distance
}

// Whether some supply has moved closer to a demand, or else nothing has moved.
spec fn Preflow.has_pushed_or_kept(self, earlier: Preflow) -> Bool {
  @work_left() < earlier.work_left()
    or (@work_left() == earlier.work_left()
      and @balances == earlier.balances
      and @arrivals.size == earlier.arrivals.size)
}

// Whether no open arc lowers the distance by more than one, so that none is more than the true one.
spec fn Preflow.has_lower_bounds(self) -> Bool {
  require @distances.size == @balances.size, @flows.size == @arcs.size
  require every arc in @arcs { 0 <= arc.0 < arc.1 < @balances.size }

  (every vertex, distance in @distances {
    (distance < @distances.size or distance == cut_off)
      and (@balances[vertex] >= 0 or distance == 0)
  })
    and every arc, (from, to) in @arcs {
      is_gentle(@distances, from, to) and (@flows[arc] == 0 or is_gentle(@distances, to, from))
    }
}

spec fn is_gentle(distances: [u32], from: Int, to: Int) -> Bool {
  require 0 <= from < distances.size, 0 <= to < distances.size

  distances[from] <= distances[to] + 1 or distances[to] >= distances.size - 1
}

// Whether none of a vertex's first `count` arcs can take its supply closer to a demand.
spec fn Preflow.is_blocked(self, network: graph.Network, vertex: Int, count: Int) -> Bool {
  require @fits(network), 0 <= vertex < @balances.size

  every at, neighbor in network.successors(vertex) {
    if at < count and (vertex < neighbor or @flows[network.out_edges(vertex)[at]] > 0) {
      @distances[neighbor] >= @distances[vertex]
    }
  }
}

spec fn Preflow.skips_only_blocked_arcs(self, network: graph.Network) -> Bool {
  require @fits(network)

  every vertex, next in @next_arcs { @is_blocked(network, vertex, next) }
}

spec fn Preflow.are_holders(self, vertices: [u32]) -> Bool {
  require @distances.size == @balances.size

  every vertex in vertices {
    vertex < @balances.size and @balances[vertex] > 0 and @distances[vertex] != cut_off
  }
}

// Whether the search takes the vertices in order of distance, and is one step behind the last.
spec fn Preflow.is_breadth_first(self, found: [u32], done: Int) -> Bool {
  require every vertex in found { vertex < @distances.size }

  every later in 0..found.size {
    (every earlier in 0..later { @distances[found[earlier]] <= @distances[found[later]] })
      and if 0 <= done < found.size { @distances[found[later]] <= @distances[found[done]] + 1 }
  }
}

proof fn pushing_is_progress(before: Preflow, after: Preflow, from: Int, to: Int, amount: Int) {
  require before.distances.size == before.balances.size, after.balances.size == before.balances.size
  require after.distances == before.distances, amount >= 0
  require 0 <= from < before.balances.size, 0 <= to < before.balances.size
  require before.distances[to] < before.distances[from], amount <= before.balances[from]
  require every vertex, balance in before.balances {
    after.balances[vertex]
      == balance + if vertex == to { amount } else if vertex == from { -amount } else { 0 }
  }

  claim after.work_left() <= before.work_left() - amount

  vertices = range_list(0, before.balances.size)
  sum_differs_at(
    vertices,
    from,
    vertex => before.work_of(vertex),
    vertex => if vertex == from { after.work_of(vertex) } else { before.work_of(vertex) },
  )
  sum_differs_at(
    vertices,
    to,
    vertex => if vertex == from { after.work_of(vertex) } else { before.work_of(vertex) },
    vertex => after.work_of(vertex),
  )
  moving_closer(
    before.balances[from],
    before.distances[from],
    before.balances[to],
    before.distances[to],
    amount,
  )
}

proof fn moving_closer(giver: Int, far: Int, taker: Int, near: Int, amount: Int) {
  require 0 <= amount <= giver, 0 <= near < far
  claim work_at(giver - amount, far) + work_at(taker + amount, near) + amount
    <= work_at(giver, far) + work_at(taker, near)
}

proof fn rising_is_progress(before: Preflow, after: Preflow) {
  require before.adds_up(),
    is_solvable(before.given, before.arcs),
    before.balances.size == before.given.size
  require before.distances.size == before.balances.size,
    after.distances.size == before.distances.size
  require after.balances == before.balances
  require every vertex, distance in before.distances { distance <= after.distances[vertex] }
  claim after.work_left() <= before.work_left()
  claim every vertex, distance in before.distances {
    if distance < after.distances[vertex] { after.work_left() < before.work_left() }
  }

  prove every vertex, distance in before.distances {
    work_at(after.balances[vertex], after.distances[vertex]) + after.distances[vertex] - distance
      <= work_at(before.balances[vertex], distance)
  } by {
    amounts_are_limited(before, vertex)
  }
}

// What stays true of a Preflow while `route` works on it.

part of max_flow

// Whether the network lists each arc at both of its ends, and lists nothing else.
spec fn lists_arcs(network: graph.Network, arcs: [(Int, Int)]) -> Bool {
  size = network.graph.node_count
  network.edge_count == arcs.size
    and (every vertex in 0..size {
      network.out_edges(vertex).size == network.successors(vertex).size
        and every at, neighbor in network.successors(vertex) {
          neighbor < size and joins(arcs, network.out_edges(vertex)[at], vertex, neighbor)
        }
    })
    and every arc, (from, to) in arcs {
      0 <= from < to < size
        and is_listed(network, arc, from, to)
        and is_listed(network, arc, to, from)
    }
}

spec fn joins(arcs: [(Int, Int)], arc: Int, one: Int, other: Int) -> Bool {
  0 <= arc < arcs.size and arcs[arc].0 == min(one, other) and arcs[arc].1 == max(one, other)
}

spec fn is_listed(network: graph.Network, arc: Int, vertex: Int, neighbor: Int) -> Bool {
  require 0 <= vertex < network.graph.node_count

  any at, each in network.successors(vertex) {
    each == neighbor
      and at < network.out_edges(vertex).size
      and network.out_edges(vertex)[at] == arc
  }
}

spec fn Preflow.fits(self, network: graph.Network) -> Bool {
  size = network.graph.node_count
  @given.size == size
    and @balances.size == size
    and @distances.size == size
    and @next_arcs.size == size
    and @flows.size == @arcs.size
    and is_solvable(@given, @arcs)
    and lists_arcs(network, @arcs)
}

// Whether the flows are possible, and the balances are what they leave.
spec fn Preflow.adds_up(self) -> Bool {
  is_feasible(@given, @arcs, @flows)
    and every vertex, balance in @balances { balance == left_at(@given, @arcs, @flows, vertex) }
}

proof fn amounts_are_limited(preflow: Preflow, vertex: Int) {
  require preflow.adds_up(), is_solvable(preflow.given, preflow.arcs)
  require 0 <= vertex < preflow.balances.size, preflow.balances.size == preflow.given.size
  claim -(1 << 63) <= preflow.balances[vertex] <= max_amount
  claim every arc, (_, to) in preflow.arcs {
    if to == vertex { preflow.flows[arc] <= max_amount }
  }

  inflow_is_limited(preflow.given, preflow.arcs, preflow.flows, vertex)
}

pub proof fn inflow_is_limited(balances: [i128], arcs: [(Int, Int)], flows: [i128], vertex: Int) {
  require is_solvable(balances, arcs),
    is_feasible(balances, arcs, flows),
    0 <= vertex < balances.size
  claim inflow(arcs, flows, arcs.size, vertex) <= max_amount - (1 << 63)

  totals_are_limited(arcs, flows, vertex)
}

// Whether these are all vertices, and none has an unmet demand.
spec fn Preflow.can_give(self, vertices: [u32]) -> Bool {
  every vertex in vertices { vertex < @balances.size and @balances[vertex] >= 0 }
}

spec fn Preflow.arrivals_can_give(self) -> Bool {
  every arrival in @arrivals.items() { @can_give([arrival.vertex]) }
}

spec fn Preflow.is_sound(self, network: graph.Network) -> Bool {
  @fits(network)
    and @adds_up()
    and @arrivals_can_give()
    and @has_lower_bounds()
    and @skips_only_blocked_arcs(network)
}

// Whether a call has left the problem as it was, and made no new demand.
spec fn Preflow.follows(self, earlier: Preflow) -> Bool {
  @given == earlier.given
    and @arcs == earlier.arcs
    and @balances.size == earlier.balances.size
    and every vertex, balance in earlier.balances {
      if balance >= 0 { @balances[vertex] >= 0 }
    }
}

// Whether the search has been along this vertex's first `count` arcs. Each neighbor that has an
// open one is then at most one step farther.
spec fn Preflow.is_searched(self, network: graph.Network, vertex: Int, count: Int) -> Bool {
  require @fits(network), 0 <= vertex < @balances.size

  every at, neighbor in network.successors(vertex) {
    if at < count and (neighbor < vertex or @flows[network.out_edges(vertex)[at]] > 0) {
      @distances[neighbor] <= @distances[vertex] + 1
    }
  }
}

// Whether every vertex that has a route to an unmet demand has a distance.
spec fn Preflow.is_measured(self, network: graph.Network) -> Bool {
  require @fits(network)

  every vertex, distance in @distances {
    if distance == cut_off {
      @balances[vertex] >= 0
    } else {
      @is_searched(network, vertex, network.successors(vertex).size)
    }
  }
}

// Whether the search has found just the vertices that have a distance.
spec fn Preflow.has_found(self, found: [u32]) -> Bool {
  found.size == @distances.count(distance => distance != cut_off)
    and (every at, vertex in found {
      vertex < @distances.size and @distances[vertex] <= at and @distances[vertex] != cut_off
    })
    and every vertex, distance in @distances {
      if distance != cut_off {
        any each in found { each == vertex }
      }
    }
}

// Whether each step goes along one of the arcs, in either direction.
spec fn Preflow.are_arcs(self, steps: [Step]) -> Bool {
  every step in steps { joins(@arcs, step.arc, step.from, step.to) }
}

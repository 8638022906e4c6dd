// Moves supplies to demands along arcs that can carry any amount. That's a maximum flow problem,
// and this solves it by the push-relabel method, in sweeps from the farthest supply to the nearest.
//
// graph.Network.max_flow isn't used, since its capacities have only 32 bits.

import graph

// The distance of a vertex that has no route to an unmet demand.
const cut_off: u32 = 0xffff_ffff

// The amount on each arc, and whether more supply at each vertex could meet more demand. The
// vertices where it could are one side of a minimum cut. Supply that isn't needed may be left at
// any vertex that it can get to.
pub data Routing { flows: List<i128>, leads_to_demand: List<Bool> }

// Meets as much of the demand as possible. A positive balance is a supply, and a negative one is a
// demand. Each arc has to lead to a vertex with a higher number.
//
// A vertex tries its arcs in the order given, which can matter a great deal to the time.
pub fn route(take balances: List<i128>, arcs: [(Int, Int)]) -> Routing {
  require arcs.all(((from, to)) => 0 <= from < to < balances.size)

  network = graph.Network.undirected(balances.size, arcs) else panic("the network is too large")
  var solver = Solver {
    flows: List.filled(arcs.size, i128(0)),
    distances: List.filled(balances.size, cut_off),
    next_arcs: List.filled(balances.size, u32(0)),
    balances,
  }

  // Sweeping makes the distances stale, so they're measured again after this much work. A quarter
  // of what measuring takes was quicker than all of it, on graphs of many shapes.
  work_limit = (solver.balances.size + 2 * arcs.size) / 4
  loop {
    var holders = solver.measure_distances(network)
    if holders.is_empty() { break }

    solver.work = 0
    while not holders.is_empty() and solver.work <= work_limit {
      holders = solver.sweep(network, holders)
    }
  }

  leads_to_demand = solver.distances.map(distance => distance != cut_off)
  Routing { flows: solver.flows, leads_to_demand }
}

// A holder is a vertex that has supply, and isn't cut off. Lists of them have the farthest last.
type Solver {
  balances: List<i128>,
  flows: List<i128>,
  // A lower bound on the number of steps from each vertex to an unmet demand.
  distances: List<u32>,
  // Where to resume in each vertex's arcs. The earlier ones lead no closer to a demand.
  next_arcs: List<u32>,
  // The vertices that became holders during this sweep, farthest first.
  arrivals: Deque<u32> = Deque(),
  // How many arcs have been looked at since the distances were measured.
  work: Int = 0,
}

// Supply can go forward along any arc, or backward to cancel the flow that an arc already has.
fn Solver.is_open(self, from: u32, to: u32, arc: u32) -> Bool { from < to or @flows[arc] > 0 }

// Makes the distances exact, by a breadth-first search back from the demands. Returns the holders.
fn Solver.measure_distances(edit self, network: graph.Network) -> List<u32> {
  @distances.fill(cut_off)
  @next_arcs.fill(0)

  var found = List<u32>()
  for vertex, balance in @balances {
    if balance < 0 {
      @distances[vertex] = 0
      found.push(u32(vertex))
    }
  }

  var done = 0
  while done < found.size {
    vertex = found[done]
    done += 1

    arcs = network.out_edges(vertex)
    for at, neighbor in network.successors(vertex) {
      if @distances[neighbor] == cut_off and @is_open(neighbor, vertex, arcs[at]) {
        @distances[neighbor] = @distances[vertex] + 1
        found.push(neighbor)
      }
    }
  }

  found.retain(vertex => @balances[vertex] > 0)
  found
}

// Moves all supply as close to a demand as it will go, and returns the holders that are left.
//
// The farthest goes first, so supplies that share a long route travel it together. Taken in the
// order that they arrive, they'd travel it one by one, in quadratic time.
fn Solver.sweep(edit self, network: graph.Network, take holders: List<u32>) -> List<u32> {
  var stuck = List<u32>()
  while @take_farthest(edit holders) is some(vertex) {
    @discharge(network, vertex)
    if @balances[vertex] > 0 {
      @relabel(network, vertex)
      if @distances[vertex] != cut_off { stuck.push(vertex) }
    }
  }

  stuck.sort_by_int(vertex => Int(@distances[vertex]))
  stuck
}

fn Solver.take_farthest(edit self, edit holders: List<u32>) -> u32? {
  arrival = @arrivals.first() else return holders.pop()
  holder = holders.last() else return @arrivals.pop_front()
  if @distances[holder] >= @distances[arrival] { holders.pop() } else { @arrivals.pop_front() }
}

// Passes as much of a vertex's supply as it can to neighbors that are closer to a demand.
fn Solver.discharge(edit self, network: graph.Network, vertex: u32) {
  neighbors = network.successors(vertex)
  arcs = network.out_edges(vertex)
  for at in Int(@next_arcs[vertex])..neighbors.size {
    @work += 1
    is_closer = @distances[neighbors[at]] < @distances[vertex]
    if is_closer and @is_open(vertex, neighbors[at], arcs[at]) {
      @push(vertex, neighbors[at], arcs[at])
      if @balances[vertex] == 0 {
        @next_arcs[vertex] = u32(at)
        return
      }
    }
  }
}

fn Solver.push(edit self, from: u32, to: u32, arc: u32) {
  amount = if from < to { @balances[from] } else { min(@balances[from], @flows[arc]) }
  @flows[arc] += if from < to { amount } else { -amount }
  @balances[from] -= amount
  if @balances[to] <= 0 < @balances[to] + amount { @arrivals.push_back(to) }
  @balances[to] += amount
}

// Raises a vertex's distance to one more than that of its closest open neighbor.
fn Solver.relabel(edit self, network: graph.Network, vertex: u32) {
  neighbors = network.successors(vertex)
  arcs = network.out_edges(vertex)
  var closest = cut_off
  for at, neighbor in neighbors {
    if @distances[neighbor] < closest and @is_open(vertex, neighbor, arcs[at]) {
      closest = @distances[neighbor]
    }
  }

  // No route has as many steps as there are vertices.
  @distances[vertex] = if closest < @distances.size - 1 { closest + 1 } else { cut_off }
  @next_arcs[vertex] = 0
  @work += neighbors.size
}

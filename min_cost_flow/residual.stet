// A flow that's being worked on, and the ways in which it could change.

part of min_cost_flow

// Each arc has a link at either end. The one at its start adds flow, and the one at its end takes
// flow back and is refunded the cost. The links' fields are in separate lists, since most searches
// read only a few of them.
type Residual {
  // Where each vertex's links start, and where the last one's end.
  firsts: List<Int>,
  targets: List<u32>,
  costs: List<i128>,
  // The link that goes the other way.
  twins: List<Int>,
  // How much more can be sent by each link, and by its twin.
  rooms: List<u32>,
  twin_rooms: List<u32>,
  // How much each vertex has yet to send. It's negative if the vertex is short.
  surpluses: List<Int>,
  prices: List<i128>,
  is_flipped: Bool = false,
}

// Starts from the guesses, with every price at 0. The costs are shifted left by `fraction_bits`.
fn Residual.new(supplies: [Int], arcs: [Arc], fraction_bits: Int) -> Residual {
  var firsts = List.filled(supplies.size + 1, 0)
  for Arc { from, to, .. } in arcs {
    firsts[from + 1] += 1
    firsts[to + 1] += 1
  }

  for vertex in 0..supplies.size { firsts[vertex + 1] += firsts[vertex] }

  link_count = 2 * arcs.size
  var nexts = copy firsts
  var network = Residual {
    firsts,
    targets: List.filled(link_count, u32(0)),
    costs: List.filled(link_count, i128(0)),
    twins: List.filled(link_count, 0),
    rooms: List.filled(link_count, u32(0)),
    twin_rooms: List.filled(link_count, u32(0)),
    surpluses: supplies.list(),
    prices: List.filled(supplies.size, i128(0)),
  }

  for Arc { from, to, cost, capacity, guess } in arcs {
    (link, twin) = (nexts[from], nexts[to])
    (nexts[from], nexts[to]) = (link + 1, twin + 1)
    (network.targets[link], network.targets[twin]) = (to, from)
    (network.costs[link], network.costs[twin]) = (cost << fraction_bits, -cost << fraction_bits)
    (network.twins[link], network.twins[twin]) = (twin, link)
    (network.rooms[link], network.twin_rooms[twin]) = (capacity, capacity)
    network.add_flow(from, link, guess)
  }

  network
}

// The amount on each of the arcs that it was made from.
fn Residual.flows(self, arcs: [Arc]) -> List<Int> {
  var nexts = copy @firsts, flows = List<Int>()
  for Arc { from, to, .. } in arcs {
    flows.push(@rooms[nexts[to]])
    nexts[from] += 1
    nexts[to] += 1
  }

  flows
}

fn Residual.vertex_count(self) -> Int { @prices.size }
fn Residual.link_count(self) -> Int { @targets.size }

fn Residual.cost(self, link: Int) -> i128 {
  if @is_flipped { -@costs[link] } else { @costs[link] }
}

// How much more a link from this vertex costs than the rise in price along it.
fn Residual.markup(self, vertex: Int, link: Int) -> i128 {
  @cost(link) + @prices[vertex] - @prices[@targets[link]]
}

// Flow is only sent by bargains, which are the links that have room and a negative markup.
fn Residual.is_bargain(self, vertex: Int, link: Int) -> Bool {
  @rooms[link] > 0 and @markup(vertex, link) < 0
}

fn Residual.add_flow(edit self, vertex: Int, link: Int, amount: Int) {
  @rooms[link] -= u32(amount)
  @twin_rooms[link] += u32(amount)
  @rooms[@twins[link]] = @twin_rooms[link]
  @twin_rooms[@twins[link]] = @rooms[link]
  @surpluses[vertex] -= amount
  @surpluses[@targets[link]] += amount
}

// Turns every arc round, so that shortages become surpluses. Each link swaps its room and its
// markup with its twin's. Then the same code that pushes flow forward can pull it from the far end.
fn Residual.flip(edit self) {
  swap(edit @rooms, edit @twin_rooms)
  for edit surplus in @surpluses { surplus = -surplus }
  for edit price in @prices { price = -price }
  @is_flipped = not @is_flipped
}

// Changes the prices, to suit a new tolerance or to open the way from surpluses to shortages.

part of min_cost_flow

// How far below zero the markup of a link with room may be. It's a power of two.
data Tolerance { bits: Int }

fn Tolerance.amount(self) -> i128 { i128(1) << @bits }

// Brings every markup within the tolerance. An arc that's a bargain can't just be filled, since it
// may be unlimited, so the price at its end is lowered until it isn't one. An arc that's then too
// dear is emptied.
fn Residual.tighten(edit self, tolerance: Tolerance) {
  for vertex in 0..@vertex_count() {
    for link in @firsts[vertex]..@firsts[vertex + 1] {
      if @targets[link] > vertex or @twin_rooms[link] == 0 { continue }
      @prices[vertex] -= max(@markup(vertex, link), 0)
    }

    for link in @firsts[vertex]..@firsts[vertex + 1] {
      if @targets[link] > vertex or @rooms[link] == 0 { continue }
      if @markup(vertex, link) < -tolerance.amount() { @add_flow(vertex, link, @rooms[link]) }
    }
  }
}

// Changes the prices so that bargains lead from every surplus to its nearest shortage. Returns the
// vertices that were visited, from the nearest to a shortage.
//
// This is Dijkstra's search, back from the shortages. A vertex's distance is the number of
// tolerances by which its price has to fall.
fn Residual.open_paths(edit self, tolerance: Tolerance) -> List<u32> {
  var lowered = List.filled(@vertex_count(), i128.min_value()), frontier = Frontier.new()
  for vertex, surplus in @surpluses {
    if surplus >= 0 { continue }
    lowered[vertex] = @prices[vertex]
    frontier.push(Visit { distance: 0, vertex: u32(vertex) })
  }

  var unvisited = @surpluses.count(surplus => surplus > 0), visited = List<u32>(), fall: i128 = 0
  while unvisited > 0 {
    Visit { distance, vertex } = frontier.pop() else panic("no flow can meet the supplies")
    fall = i128(distance) << tolerance.bits
    if @prices[vertex] - fall < lowered[vertex] { continue }
    visited.push(vertex)
    if @surpluses[vertex] > 0 { unvisited -= 1 }
    @search_from(vertex, tolerance, edit lowered, edit frontier)
  }

  // The rest would all fall as far as the last one did. Only differences matter, so they stay put.
  for vertex in visited { @prices[vertex] = lowered[vertex] + fall }
  visited
}

// Notes each neighbor for which the way through this vertex is the shortest so far.
fn Residual.search_from(
  self,
  vertex: Int,
  tolerance: Tolerance,
  edit lowered: List<i128>,
  edit frontier: Frontier,
) {
  floor = lowered[vertex] - tolerance.amount()
  for link in @firsts[vertex]..@firsts[vertex + 1] {
    if @twin_rooms[link] == 0 { continue }
    (neighbor, lowest_price) = (@targets[link], floor + @cost(link))
    if lowered[neighbor] >= lowest_price { continue }

    // A link can be vastly dearer than the tolerance, but the search ends long before that far.
    distance = Int.of((@prices[neighbor] - lowest_price) >> tolerance.bits) else continue
    lowered[neighbor] = @prices[neighbor] - (i128(distance) << tolerance.bits)
    frontier.push(Visit { distance, vertex: neighbor })
  }
}

// Looks for whole prices at which no link is a bargain, and gives up unless they're close to the
// present ones. They always are once the tolerance is 1, since no price then falls more than once.
fn Residual.exact_prices(self, fraction_bits: Int) -> List<i128>? {
  var prices = @prices.map(price => price >> fraction_bits), queue = Deque<u32>()
  var is_queued = List.filled(prices.size, true), budget = 2 * @link_count()
  for vertex in 0..prices.size { queue.push_back(u32(vertex)) }
  while queue.pop_front() is some(vertex) {
    is_queued[vertex] = false
    budget -= @firsts[vertex + 1] - @firsts[vertex]
    if budget < 0 { return none }
    for link in @firsts[vertex]..@firsts[vertex + 1] {
      if @rooms[link] == 0 { continue }
      (target, highest_price) = (@targets[link], prices[vertex] + (@cost(link) >> fraction_bits))
      if prices[target] <= highest_price { continue }
      prices[target] = highest_price
      if not replace(edit is_queued[target], true) { queue.push_back(target) }
    }
  }

  prices
}

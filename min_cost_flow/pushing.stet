// Moves the surpluses toward the shortages, by bargains. Each way of doing that takes about as long
// as one pass over the links, and leaves what it can't finish for the next round.

part of min_cost_flow

// Sends flow along whole paths, from each surplus to the shortages that it can reach. Unlike the
// other ways, this never crowds several surpluses onto one shortage, which matters when costs tie.
fn Residual.send_along_paths(edit self) {
  var search = PathSearch {
    nexts: copy @firsts,
    path: [],
    is_on_path: List.filled(@vertex_count(), false),
  }

  var budget = @link_count() / 4
  for source in 0..@vertex_count() {
    while @surpluses[source] > 0 and search.find(self, u32(source)) is some(shortage) {
      var amount = min(@surpluses[source], -@surpluses[shortage])
      for vertex in search.path { amount = min(amount, @rooms[search.nexts[vertex]]) }
      for vertex in search.path { @add_flow(vertex, search.nexts[vertex], amount) }
      budget -= search.path.size
      if budget < 0 { return }
    }
  }
}

// A depth-first search for bargains that lead to a shortage. It never tries a dead end twice.
type PathSearch {
  // The link that each vertex is trying, or will try next.
  nexts: List<Int>,
  // The vertices on the way, without the last.
  path: List<u32>,
  is_on_path: List<Bool>,
}

// Returns the shortage at the end of a new path from this source.
fn PathSearch.find(edit self, network: Residual, source: u32) -> u32? {
  while @path.pop() is some(vertex) { @is_on_path[vertex] = false }

  var vertex = source
  while network.surpluses[vertex] >= 0 {
    link = @nexts[vertex]
    if link == network.firsts[vertex + 1] {
      vertex = try @path.pop()
      @is_on_path[vertex] = false
      @nexts[vertex] += 1
    } else if network.is_bargain(vertex, link) and not @is_on_path[network.targets[link]] {
      @path.push(vertex)
      @is_on_path[vertex] = true
      vertex = network.targets[link]
    } else {
      @nexts[vertex] += 1
    }
  }

  vertex
}

// Passes each surplus on toward the shortages, starting with the last vertex that was visited.
// Surpluses that meet go on together, so thousands can share a long path for the cost of one.
fn Residual.carry_together(edit self, visited: [u32]) {
  var is_ahead = List.filled(@vertex_count(), false)
  for vertex in visited { is_ahead[vertex] = true }
  for vertex in reverse visited {
    is_ahead[vertex] = false
    for link in @firsts[vertex]..@firsts[vertex + 1] {
      if @surpluses[vertex] <= 0 { break }
      if @is_bargain(vertex, link) and is_ahead[@targets[link]] {
        @add_flow(vertex, link, min(@surpluses[vertex], @rooms[link]))
      }
    }
  }
}

// Has each vertex in turn give its surplus to its neighbors. That settles most of those that only
// need a short detour, without another search.
fn Residual.push_to_neighbors(edit self, tolerance: Tolerance) {
  var queue = Deque<u32>(), budget = @link_count()
  for vertex, surplus in @surpluses {
    if surplus > 0 { queue.push_back(u32(vertex)) }
  }

  while budget > 0 and queue.pop_front() is some(vertex) {
    budget -= @firsts[vertex + 1] - @firsts[vertex]
    @give_all(vertex, tolerance, edit queue)
  }
}

// A link that has room, and its markup.
data Offer { link: Int, markup: i128 }

// Gives all of a vertex's surplus away. If its bargains can't take that much, it goes on to its
// cheapest other links, and lowers its price as far as the last of those allows.
fn Residual.give_all(edit self, vertex: Int, tolerance: Tolerance, edit queue: Deque<u32>) {
  var cheapest = Offer { link: @firsts[vertex], markup: i128.max_value() }
  for link in @firsts[vertex]..@firsts[vertex + 1] {
    if @rooms[link] == 0 { continue }
    markup = @markup(vertex, link)
    if markup < 0 {
      @give(vertex, link, edit queue)
      if @surpluses[vertex] == 0 { return }
    } else if markup < cheapest.markup {
      cheapest = Offer { link, markup }
    }
  }

  @give(vertex, cheapest.link, edit queue)

  // A depot may have to use thousands of its links, so it mustn't look through them all for each.
  if @surpluses[vertex] > 0 {
    var offers = Heap.of(@offers(vertex), (a, b) => a.markup < b.markup)
    while @surpluses[vertex] > 0 {
      cheapest =
        offers.pop((a, b) => a.markup < b.markup) else panic("no flow can meet the supplies")
      @give(vertex, cheapest.link, edit queue)
    }
  }

  @prices[vertex] -= cheapest.markup + tolerance.amount()
}

fn Residual.offers(self, vertex: Int) -> List<Offer> {
  var offers = List<Offer>()
  for link in @firsts[vertex]..@firsts[vertex + 1] {
    if @rooms[link] > 0 { offers.push(Offer { link, markup: @markup(vertex, link) }) }
  }

  offers
}

// Sends as much of a vertex's surplus as a link can take, and queues a target that now has one.
fn Residual.give(edit self, vertex: Int, link: Int, edit queue: Deque<u32>) {
  (target, amount) = (@targets[link], min(@surpluses[vertex], @rooms[link]))
  @add_flow(vertex, link, amount)
  if 0 < @surpluses[target] <= amount { queue.push_back(target) }
}

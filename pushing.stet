// Moves the surpluses toward the shortages, by bargains. Each way of doing that takes about as long
// as one pass over the links, and leaves what it can't finish for the next round.

part of scaling

// Sends flow along whole paths, from each surplus to the shortages that it can reach.
fn Residual.send_along_paths(edit self) {
  var search = PathSearch {
    nexts: copy @firsts,
    path: [],
    is_on_path: List.filled(@vertex_count(), false),
  }

  var budget = @link_count() / 4
  for source in 0..@vertex_count() {
    while @surpluses[source] > 0 and search.find(self, u32(source)) is some(shortage) {
      var amount = min(@surpluses[source], -@surpluses[shortage])
      for vertex in search.path { amount = min(amount, @rooms[search.nexts[vertex]]) }
      for vertex in search.path { @send(vertex, search.nexts[vertex], amount) }
      budget -= search.path.size
      if budget < 0 { return }
    }
  }
}

// A depth-first search for bargains that lead to a shortage. It never tries a dead end twice.
type PathSearch {
  // The link that each vertex is trying, or will try next.
  nexts: List<Int>,
  // The vertices on the way, without the last.
  path: List<u32>,
  is_on_path: List<Bool>,
}

// Returns the shortage at the end of a new path from this source.
fn PathSearch.find(edit self, network: Residual, source: u32) -> u32? {
  while @path.pop() is some(vertex) { @is_on_path[vertex] = false }

  var vertex = source
  while network.surpluses[vertex] >= 0 {
    link = @nexts[vertex]
    if link == network.firsts[vertex + 1] {
      vertex = try @path.pop()
      @is_on_path[vertex] = false
      @nexts[vertex] += 1
    } else if network.is_bargain(vertex, link) and not @is_on_path[network.targets[link]] {
      @path.push(vertex)
      @is_on_path[vertex] = true
      vertex = network.targets[link]
    } else {
      @nexts[vertex] += 1
    }
  }

  vertex
}

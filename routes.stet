// The routes of all the machines, in memory that's in proportion to the graph.
//
// Thousands of machines may share a route of thousands of edges, so the routes aren't listed.
// Instead the machines queue at each node, and each edge takes a run of places in one queue to a
// run in another. Those that pass a node keep their places. The one just behind them does its job.

part of chains

type Routes {
  // The edges that machines take from each node, in the order of its queue.
  hops: List<List<Hop>>,
  // How many machines pass each node without doing its job.
  passing: List<u32>,
  // Each node's position in topological order, which shows that every route ends.
  ranks: ProofOnly<List<Int>>,
}
  claim @hops.size == @passing.size and lead_forward(@hops, @ranks)

spec fn lead_forward(hops: [List<Hop>], ranks: [Int]) -> Bool {
  ranks.size == hops.size and every from, taken in hops {
    every hop in taken {
      leads_forward((from, hop.to), ranks) and ranks[hop.to] < ranks.size
    }
  }
}

// An edge that takes `count` machines, and the place of the first as they leave and as they arrive.
type Hop { edge: Int, to: Int, count: u32, departure: u32, arrival: u32 }

// Makes routes from the number of machines that take each edge, and that pass each node.
fn Dag.routes_from_flows(self, flows: [Int], passing: [Int]) -> Routes {
  require flows.size == @edges.size, passing.size == @node_count
  claim result.passing.size == @node_count

  var hops = List.filled(@node_count, List<Hop>())
  var departed = List.filled(@node_count, u32(0)), arrived = List.filled(@node_count, u32(0))
  for edge, (from, to) in @edges {
    count = u32(flows[edge])
    if count == 0 { continue }
    hops[from].push(Hop { edge, to, count, departure: departed[from], arrival: arrived[to] })
    departed[from] += count
    arrived[to] += count
  }

  Routes { hops, passing: passing.map(count => u32(count)), ranks: proof_only(@ranks) }
}

// Makes routes that pass no node, from the one edge that follows each job, if any does.
fn Dag.routes_from_edges(self, edges: [Int?]) -> Routes {
  proved require edges.size == @node_count
  proved require every job, chosen in edges {
    if chosen is some(edge) { 0 <= edge < @edges.size and @edges[edge].0 == job }
  }

  claim result.passing.size == @node_count
  claim every job, route in result.listed() {
    if edges[job] is some(edge) { route == [edge] } else { route.is_empty() }
  }

  hops = List<List<Hop>>.filled_by(@node_count, job => {
    edge = edges[job] else return []
    [Hop { edge, to: @edges[edge].1, count: 1, departure: 0, arrival: 0 }]
  })

  Routes { hops, passing: List.filled(@node_count, u32(0)), ranks: proof_only(@ranks) }
}

// The edges from a job to its machine's next one, which are none if it's that machine's last.
fn Routes.after(self, job: Int) -> List<Int> {
  require 0 <= job < @passing.size
  claim result == @onward(job, @passing[job])
  claim never panics
  claim terminates

  var route = List<Int>(), node = job, place = Int(@passing[job])
  while hop_for(@hops[node], place) is some(hop) {
    invariant 0 <= place < 1 << 33 and route + @onward(node, place) == @onward(job, @passing[job])
    decreases @ranks.size - @ranks[node]

    route.push(hop.edge)
    node = hop.to
    place += Int(hop.arrival) - hop.departure
    if place == @passing[node] { break }
  }

  route
}

// The edges that the machine at a place in a node's queue takes to its next job.
spec fn Routes.onward(self, node: Int, place: Int) -> [Int] {
  opaque

  require 0 <= node < @passing.size, 0 <= place < 1 << 33
  decreases @ranks.size - @ranks[node]

  hop = hop_for(@hops[node], place) else return []
  next_place = place + hop.arrival - hop.departure
  if next_place == @passing[hop.to] { [hop.edge] } else { [hop.edge] + @onward(hop.to, next_place) }
}

// The route after each job.
spec fn Routes.listed(self) -> [List<Int>] {
  opaque

  claim result.size == @passing.size
  claim every job, route in result { route == @onward(job, @passing[job]) }

  range_list(0, @passing.size).map(job => @onward(job, @passing[job]))
}

fn hop_for(hops: [Hop], place: Int) -> Hop? {
  hop = try hops.get(hops.partition_point(each => each.departure <= place) - 1)
  if 0 <= place - hop.departure < hop.count { hop } else { none }
}

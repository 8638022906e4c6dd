// Sorts a graph's nodes topologically, or finds a cycle.
//
// graph.Graph.reverse_toposort isn't used, since it claims nothing about its failures. A proof
// couldn't show that a graph which it refuses has a cycle.

part of chains

// The nodes in some order, and each node's position in that order.
data Ranking { order: List<Int>, ranks: List<Int> }

type Mark = unseen | on_trail | placed

// A depth-first search, which fills the order from its end. A node is placed after all of its
// successors have been, and so it goes in front of them.
type Sorter {
  marks: List<Mark>,
  // The path from where the search began to the node that it's at.
  trail: List<Int> = [],
  // How many of each node's successors are known to be placed.
  passed: List<Size>,
  unplaced: Int,
  ranking: Ranking,
}

fn topological_ranking(node_count: Size, edges: [(Int, Int)]) -> Ranking fails GraphError {
  proved require is_small_enough(node_count, edges), stays_inside(node_count, edges)
  claim if succeeds {
    is_ranking(node_count, result.order, result.ranks)
      and every edge in edges { leads_forward(edge, result.ranks) }
  }

  claim if fails error { error is :cycle(nodes) and is_cycle(edges, nodes) }
  claim never panics
  claim terminates

  // The graph package accepts any graph that meets the requirements above.
  links = graph.Graph.from_edges(node_count, edges) else never
  var sorter = Sorter {
    marks: List.filled(node_count, Mark.unseen),
    passed: List<Size>.filled(node_count, 0),
    unplaced: node_count,
    ranking: Ranking { order: List.filled(node_count, 0), ranks: List.filled(node_count, 0) },
  }

  for start in 0..node_count {
    invariant sorter.is_sound(links), sorter.trail.is_empty()
    invariant every node in 0..start { sorter.marks[node] == :placed }

    if sorter.marks[start] == :unseen { sorter.search_from(links, start) }
  }

  take sorter.ranking
}

// Places a node and all that it reaches.
fn Sorter.search_from(edit self, links: graph.Graph, start: Int) fails GraphError {
  proved require @is_sound(links), @trail.is_empty()
  proved require 0 <= start < @marks.size, @marks[start] == :unseen
  claim if succeeds {
    @is_sound(links) and @trail.is_empty() and @marks[start] == :placed
  }

  claim every node, mark in old @marks {
    if mark == :placed { @marks[node] == :placed }
  }

  claim if fails error { error is :cycle(nodes) and is_closed_trail(links, nodes) }
  claim never panics
  claim terminates

  @enter(start)
  while @trail.last() is some(node) {
    invariant @is_sound(links), @marks[start] != :unseen
    invariant every other, mark in old @marks {
      if mark == :placed { @marks[other] == :placed }
    }

    decreases (@unplaced, @marks.count(mark => mark == :unseen))

    successors = links.successors(node)
    found = successors[@passed[node]..].find_where(next => @marks[next] != :placed) else {
      @place(node)
      continue
    }

    @passed[node] += found
    next = Int(successors[@passed[node]])
    if @marks[next] == :on_trail {
      // A node only has that mark while it's on the trail.
      cycle_start = @trail.find(next) else never
      fail :cycle(@trail[cycle_start..])
    }

    @enter(next)
  }
}

fn Sorter.enter(edit self, node: Int) {
  @marks[node] = :on_trail
  @trail.push(node)
}

// Places the node that's at the end of the trail.
fn Sorter.place(edit self, node: Int) {
  _ = @trail.pop()
  @marks[node] = :placed
  @unplaced -= 1
  @ranking.order[@unplaced] = node
  @ranking.ranks[node] = @unplaced
}

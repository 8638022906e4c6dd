// What stays true during the topological sort, and why a sorted graph has no cycle.

part of chains

spec fn Sorter.is_sound(self, links: graph.Graph) -> Bool {
  @fits(links)
    and @trail_is_marked()
    and is_trail(links, @trail)
    and @is_ranked_so_far()
    and @passed_are_placed(links)
    and @placed_lead_forward(links)
}

spec fn Sorter.fits(self, links: graph.Graph) -> Bool {
  size = links.node_count
  @marks.size == size
    and @passed.size == size
    and @ranking.order.size == size
    and @ranking.ranks.size == size
    and every node in 0..size {
      @passed[node] <= links.successors(node).size
        and every next in links.successors(node) { next < size }
    }
}

spec fn Sorter.trail_is_marked(self) -> Bool {
  (every node in @trail { @marks.get(node) == :on_trail }) and every node, mark in @marks {
    if mark == :on_trail { @trail.has(node) }
  }
}

spec fn is_link(links: graph.Graph, from: Int, to: Int) -> Bool {
  0 <= from < links.node_count and any next in links.successors(from) { next == to }
}

spec fn is_trail(links: graph.Graph, nodes: [Int]) -> Bool {
  nodes.all_distinct(node => node)
    and every at in 1..nodes.size { is_link(links, nodes[at - 1], nodes[at]) }
}

spec fn is_closed_trail(links: graph.Graph, nodes: [Int]) -> Bool {
  nodes.size > 0 and is_trail(links, nodes) and is_link(links, nodes[nodes.size - 1], nodes[0])
}

// The placed nodes fill the end of the order, and their ranks say where.
spec fn Sorter.is_ranked_so_far(self) -> Bool {
  Ranking { order, ranks } = @ranking
  @unplaced == @marks.count(mark => mark != :placed)
    and (every rank in @unplaced..@marks.size {
      order.get(rank) is some(node) and @marks.get(node) == :placed and ranks.get(node) == rank
    })
    and every node, mark in @marks {
      if mark == :placed {
        ranks.get(node) is some(rank) and rank >= @unplaced and order.get(rank) == node
      }
    }
}

spec fn Sorter.passed_are_placed(self, links: graph.Graph) -> Bool {
  require @fits(links)

  every node in 0..links.node_count {
    every at, next in links.successors(node) {
      if at < @passed[node] { @marks[next] == :placed }
    }
  }
}

spec fn Sorter.placed_lead_forward(self, links: graph.Graph) -> Bool {
  require @fits(links)

  every node in 0..links.node_count {
    every next in links.successors(node) {
      if @marks[node] == :placed {
        @marks[next] == :placed and @ranking.ranks[node] < @ranking.ranks[next]
      }
    }
  }
}

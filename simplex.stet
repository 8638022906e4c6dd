// Makes a flow as cheap as it can be, along arcs that can carry any amount. That's a minimum cost
// flow problem, and this solves it by the network simplex method. Nothing here is proved, so a
// caller should check the answer by its prices.
//
// graph.Network.min_cost_flow isn't used, since its costs have only 32 bits and can't be negative,
// and it gives no prices.

import random
import ./tree { Tree }

// Each unit of flow pays the cost.
pub data Arc { from: u32, to: u32, cost: i128 }

// An amount of flow, on the arc with this index.
pub data Load { arc: Int, amount: Int }

// The amount on each arc, and a price at each vertex. No arc costs less than the rise in price
// along it, and one that has any flow costs just that. So no other flow is cheaper.
pub data Optimum { flows: List<Int>, prices: List<i128> }

// Finds the cheapest flow that takes as much from each vertex, or brings as much to it, as the
// starting one does. No cycle of arcs may have a negative cost.
//
// The starting amounts have to be positive, and each load needs an end that no earlier one has.
pub fn cheapest_flow(vertex_count: Size, arcs: [Arc], start: [Load]) -> Optimum {
  var solver = Solver.new(vertex_count, arcs)
  for load in start { solver.add_leaf(arcs[load.arc], load) }
  while solver.next_shortcut() is some(arc) { solver.pivot(arcs[arc], arc) }

  var flows = List.filled(arcs.size, 0)
  for link in solver.links {
    if link.arc is some(arc) { flows[arc] = link.flow }
  }

  Optimum { flows, prices: solver.prices[..vertex_count] }
}

// All the flow is on the arcs of a spanning tree, which each cost just the rise in price along
// them. The root is an extra vertex, which no flow can go through.
//
// A link that has no flow always points up. That's what keeps the solver from going round in
// circles, when a pivot can't move any flow.
type Solver {
  tree: Tree,
  // What joins each vertex to its parent.
  links: List<Link>,
  prices: List<i128>,
  // The arcs in a scrambled order, their indexes, and where the next search of them starts.
  candidates: List<Arc>,
  indexes: List<Int>,
  position: Int = 0,
}

// A link to the root has no arc.
type Link { arc: Int?, flow: Int, points_up: Bool }

// The link of a vertex, and how much flow it has to give up.
type Limit { vertex: u32, flow: Int }

fn Solver.new(vertex_count: Size, arcs: [Arc]) -> Solver {
  // Trying the arcs in the order of a long, narrow graph took several times as long.
  var rng = random.new(1), indexes = List.filled_by(arcs.size, index => index)
  rng.shuffle(edit indexes)
  Solver {
    tree: Tree.star(u32(vertex_count)),
    links: List.filled(vertex_count, Link { arc: none, flow: 0, points_up: true }),
    prices: List.filled(vertex_count + 1, i128(0)),
    candidates: indexes.map(index => arcs[index]),
    indexes,
  }
}

// How much more an arc costs than the rise in price along it.
fn Solver.markup(self, arc: Arc) -> i128 { arc.cost + @prices[arc.from] - @prices[arc.to] }

fn Solver.is_alone(self, vertex: u32) -> Bool {
  @links[vertex].arc is none and @tree.sizes[vertex] == 1
}

// Hangs one end of an arc, which no other load has, from its other end.
fn Solver.add_leaf(edit self, arc: Arc, load: Load) {
  require load.amount > 0, @is_alone(arc.from) or @is_alone(arc.to)

  leaf = if @is_alone(arc.from) { arc.from } else { arc.to }
  @exchange(leaf, leaf, arc, load, @tree.parents[leaf])
}

// Returns an arc that costs less than the rise in price along it, if there is one. It's the best in
// the next block of candidates that has any.
fn Solver.next_shortcut(edit self) -> Int? {
  // On graphs of many shapes, this was quicker than the usual size, which is the whole square root.
  block_size = @candidates.size.isqrt() / 3 + 1
  var left = @candidates.size, lowest: i128 = 0, best: Int? = none
  while left > 0 and best is none {
    end = min(@position + block_size, @candidates.size)
    for at in @position..end {
      markup = @markup(@candidates[at])
      if markup < lowest {
        lowest = markup
        best = at
      }
    }

    left -= end - @position
    @position = end % @candidates.size
  }

  @indexes[try best]
}

// Sends as much as it can along a shortcut, and back through the tree. The shortcut then replaces a
// link that this has emptied.
fn Solver.pivot(edit self, arc: Arc, index: Int) {
  ancestor = @tree.common_ancestor(arc.from, arc.to)
  down = @tightest_link(arc.from, ancestor, is_rising: false)
  up = @tightest_link(arc.to, ancestor, is_rising: true)

  // Of the links that empty together, the one to go is the last on the way round from the ancestor.
  is_up = up is some(rising) and (down is not some(falling) or rising.flow <= falling.flow)
  limit = (if is_up { up } else { down }) else panic("a cycle has a negative cost")
  if limit.flow > 0 {
    @send_up(arc.from, ancestor, -limit.flow)
    @send_up(arc.to, ancestor, limit.flow)
  }

  inner = if is_up { arc.to } else { arc.from }
  @exchange(limit.vertex, inner, arc, Load { arc: index, amount: limit.flow }, ancestor)
}

// Of the links that point against flow which rises from a vertex to its ancestor, or falls the
// other way, returns the one that has least to give up. The last that the flow meets wins a tie.
fn Solver.tightest_link(self, lowest: u32, ancestor: u32, is_rising: Bool) -> Limit? {
  var tightest: Limit? = none, vertex = lowest
  while vertex != ancestor {
    Link { flow, points_up, .. } = @links[vertex]
    is_tighter =
      tightest is not some(limit) or flow < limit.flow or (is_rising and flow == limit.flow)
    if points_up != is_rising and is_tighter { tightest = Limit { vertex, flow } }
    vertex = @tree.parents[vertex]
  }

  tightest
}

fn Solver.send_up(edit self, lowest: u32, ancestor: u32, amount: Int) {
  var vertex = lowest
  while vertex != ancestor {
    edit link = @links[vertex]
    link.flow += if link.points_up { amount } else { -amount }
    vertex = @tree.parents[vertex]
  }
}

// Drops the link of `top`, and hangs its branch by an arc instead. `inner` is the arc's end in that
// branch, and `ancestor` is the common ancestor of its ends.
fn Solver.exchange(edit self, top: u32, inner: u32, arc: Arc, load: Load, ancestor: u32) {
  points_up = inner == arc.from

  // The path from inner to top is turned over, so each of its links passes to its other end.
  var vertex = inner, link = Link { arc: load.arc, flow: load.amount, points_up }
  loop {
    swap(edit link, edit @links[vertex])
    if vertex == top { break }
    link.points_up = not link.points_up
    vertex = @tree.parents[vertex]
  }

  @tree.move(top, inner, if points_up { arc.to } else { arc.from }, ancestor)
  @raise_prices(inner, if points_up { -@markup(arc) } else { @markup(arc) })
}

// Raises the prices in a branch. Only differences matter, so it lowers the rest if they're fewer.
fn Solver.raise_prices(edit self, top: u32, rise: i128) {
  inside = Int(@tree.sizes[top])
  outside = @prices.size - inside
  var vertex = if inside <= outside { top } else { @tree.nexts[@tree.lasts[top]] }
  change = if inside <= outside { rise } else { -rise }
  for _ in 0..min(inside, outside) {
    @prices[vertex] += change
    vertex = @tree.nexts[vertex]
  }
}

// Meets many demands in one pass, when a few large supplies have a long row of small ones to meet.
//
// Sweeps are bad at that. Once a supply has met the nearest demand, the stale distances behind it
// look as good as those ahead, so it can wander back and meet no other until they're measured
// again.

part of max_flow

// An open arc that the search has found. Of those with equal room, the lowest `order` goes first,
// which keeps the routes short.
type Step { from: u32, to: u32, arc: u32, room: i128, order: Int }

// A search from the holders, which reaches each vertex by the route that has the most room.
type Search { is_reached: List<Bool>, frontier: Heap<Step> = Heap(), steps: List<Step> = [] }

fn is_wider(one: Step, other: Step) -> Bool {
  one.room > other.room or (one.room == other.room and one.order < other.order)
}

// The most that can go along an arc in this direction.
fn Preflow.room(self, from: u32, to: u32, arc: u32) -> i128 {
  if from < to { max_amount } else { @flows[arc] }
}

// Sends supply down trees that grow from the holders, giving each branch only what it can use.
fn Preflow.spread(edit self, network: graph.Network, holders: [u32]) {
  proved require @is_sound(network), @can_give(holders)
  claim @is_sound(network) and @follows(old self)
  claim never panics
  claim terminates

  steps = @widest_trees(network, holders)

  // How much each vertex and those below it could use, up to all the supply that there can be.
  var wanted = List.filled(@balances.size, i128(0))
  for Step { from, to, room, .. } in reverse steps {
    invariant every amount in wanted { 0 <= amount <= max_amount }

    wanted[to] = max(min(wanted[to] - @balances[to], min(room, max_amount)), 0)
    wanted[from] = min(wanted[from] + wanted[to], max_amount)
  }

  for Step { from, to, arc, .. } in steps {
    amount = min(min(wanted[to], @balances[from]), @room(from, to, arc))
    if amount > 0 { @send(from, to, arc, amount) }
  }

  // That may have opened shorter routes, so zero is the only lower bound that's left.
  @distances.fill(0)
  @next_arcs.fill(0)
}

// Returns the trees' steps, each after the one that leads to it. The largest supply goes first, and
// takes in any smaller ones that it reaches, so that those can't keep it from the demands.
fn Preflow.widest_trees(self, network: graph.Network, holders: [u32]) -> List<Step> {
  proved require @fits(network), @can_give(holders)
  claim @are_arcs(result)
  claim never panics
  claim terminates

  var search = Search { is_reached: @distances.map(distance => distance == cut_off) }
  for root in holders.sorted_by(holder => @balances[holder]).reversed() {
    invariant @are_arcs(search.steps), @are_arcs(search.frontier.items())

    if search.is_reached[root] { continue }
    @reach(network, edit search, root)
    while search.frontier.pop(is_wider) is some(step) {
      decreases (search.is_reached.count(is_reached => not is_reached), search.frontier.size)

      if search.is_reached[step.to] { continue }
      search.steps.push(step)
      @reach(network, edit search, step.to)
    }
  }

  take search.steps
}

// Marks a vertex as reached, and adds its open arcs to the frontier.
fn Preflow.reach(self, network: graph.Network, edit search: Search, from: u32) {
  search.is_reached[from] = true
  arcs = network.out_edges(from)
  for at, to in network.successors(from) {
    if search.is_reached[to] { continue }
    room = @room(from, to, arcs[at])
    if room > 0 {
      search.frontier.push(
        Step { from, to, arc: arcs[at], room, order: search.steps.size },
        is_wider,
      )
    }
  }
}

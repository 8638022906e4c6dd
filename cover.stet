// Covering a graph with chains.

part of chains

// The fewest chains that cover a graph, and as many nodes of which none reaches another. No chain
// can hold two of those nodes, so there can't be fewer chains, or a larger unordered set.
//
// The chains are in ascending order of their first nodes, and the unordered nodes are ascending
// too.
pub data ChainCover { chains: List<List<Int>>, unordered: List<Int> }

// Whether each member reaches the next.
pub spec fn Dag.is_chain(self, nodes: [Int]) -> Bool {
  every at in 1..nodes.size { @reaches(nodes[at - 1], nodes[at]) }
}

pub spec fn Dag.is_chain_cover(self, chains: [List<Int>]) -> Bool {
  @is_partition(chains) and every chain in chains { @is_chain(chain) }
}

// Splits the nodes into the fewest chains, in which each member reaches the next by one or more
// edges. It also finds a largest unordered set.
pub fn Dag.fewest_chains(self) -> ChainCover {
  claim @is_chain_cover(result.chains)
  claim @is_unordered(result.unordered)
  claim result.chains.size == result.unordered.size
  claim first_nodes_ascend(result.chains) and is_ascending(result.unordered)

  // Nobody could do better, on either count.
  claim every other: List<List<Int>> {
    if @is_chain_cover(other) { other.size >= result.chains.size }
  } by {
    cover_is_no_smaller(self, other, result.unordered)
  }

  claim every other: List<Int> {
    if @is_unordered(other) { other.size <= result.unordered.size }
  } by {
    cover_is_no_smaller(self, result.chains, other)
  }

  claim never panics
  claim terminates

  needs = List.filled(@node_count, 1)
  traffic = @least_traffic(needs)
  previous = @previous_jobs(traffic.flows)
  chains = @link_up(previous)
  unordered = @nodes_within(traffic.sides)
  proof starts_match_cut(self, needs, traffic, previous, unordered)
  ChainCover { chains, unordered }
}

// Follows the machines through the graph, and has one of those that visit each node run it. Returns
// the node that each one's machine ran just before it, if any.
fn Dag.previous_jobs(self, flows: [i128]) -> List<Int?> {
  proved require flows.size == @edges.size, every flow in flows { flow >= 0 }
  proved require every node in 0..@node_count {
    @leaving(flows, node) <= max(@arriving(flows, node), 1)
  }

  claim @are_links(result) and @starts_where_none_arrive(flows, result)
  claim every node, previous in result {
    if previous is some(job) { @reaches(job, node) }
  }

  claim never panics

  departures = @edges_with_flow(flows)
  var previous_jobs = List<Int?>.filled(@node_count, none)

  // The machines that have arrived at each node. A machine is known by the last node that it ran.
  var waiting = List.filled(@node_count, List<Int>())
  proof nothing_is_sent_at_first(self, flows)
  for rank, node in @order {
    invariant @came_along_edges(waiting), @tracks_machines(waiting, [], previous_jobs, rank)
    invariant @are_waiting(waiting, @sent(flows, rank, []), rank)
    invariant every done in @order[..rank] {
      (previous_jobs[done] is none) == (@arriving(flows, done) == 0)
    }

    proof node_has_its_machines(self, flows, rank)
    var machines = replace(edit waiting[node], [])
    prove @tracks_machines(waiting, machines, previous_jobs, rank)
    proof last_job_is_free(self, waiting, machines, previous_jobs, rank)
    previous_jobs[node] = machines.pop()
    machines.push(node)
    for at, edge in departures[node] {
      spec sent = @sent(flows, rank, departures[node][..at])

      invariant @came_along_edges(waiting),
        @tracks_machines(waiting, machines, previous_jobs, rank + 1)
      invariant every job in machines { @has_node(job) and (job == node or @reaches(job, node)) }
      invariant @are_waiting(waiting, sent, rank + 1)
      invariant machines.size + @leaving(sent, node) == max(@arriving(flows, node), 1)

      proof edge_is_followed(self, flows, rank, departures[node], at)
      to = @edges[edge].1
      merge(edit waiting[to], detach(edit machines, Int(flows[edge])))
    }

    prove @sent(flows, rank, departures[node]) == @sent(flows, rank + 1, [])
  }

  previous_jobs
}

// For each node, the indexes of the edges from it that have any flow.
fn Dag.edges_with_flow(self, flows: [i128]) -> List<List<Int>> {
  proved require flows.size == @edges.size
  claim result.size == @node_count
  claim every edges in result { is_ascending(edges) }
  claim every edge, (from, _) in @edges {
    if flows[edge] > 0 { result[from].has(edge) }
  }

  claim every node, edges in result {
    every edge in edges { 0 <= edge < @edges.size and @edges[edge].0 == node }
  }

  claim never panics

  var by_node = List.filled(@node_count, List<Int>())
  for edge, (from, _) in @edges {
    invariant every edges in by_node {
      is_ascending(edges) and every earlier in edges { earlier < edge }
    }

    if flows[edge] > 0 { by_node[from].push(edge) }
  }

  by_node
}

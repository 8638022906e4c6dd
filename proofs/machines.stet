// What stays true while previous_jobs follows the machines through the graph.

part of chains

// A machine only moves along edges, so its last job reaches wherever it is.
spec fn Dag.came_along_edges(self, waiting: [List<Int>]) -> Bool {
  every to, jobs in waiting {
    every job in jobs { @has_node(job) and @reaches(job, to) }
  }
}

// Whether each job is the last of at most one machine, once it's been run and until it's followed.
// The first `count` nodes in topological order have been run.
spec fn Dag.tracks_machines(
  self,
  waiting: [List<Int>],
  here: [Int],
  previous: [Int?],
  count: Int,
) -> Bool {
  @are_links(previous)
    and (every job in 0..@node_count {
      appearances(waiting, job) + here.count_of(job) <= if @ranks[job] < count { 1 } else { 0 }
    })
    and every node, link in previous {
      if link is some(job) {
        @ranks[node] < count and appearances(waiting, job) + here.count_of(job) == 0
      }
    }
}

// The flow along the edges from the first `count` nodes in topological order, and along a few more.
spec fn Dag.sent(self, flows: [i128], count: Int, more: [Int]) -> [i128] {
  require flows.size == @edges.size
  claim result.size == flows.size
  claim every edge, (from, _) in @edges {
    result[edge] == if @ranks[from] < count or more.has(edge) { flows[edge] } else { 0 }
  }

  range_list(0, flows.size).map(edge => if @ranks[@edges[edge].0] < count or more.has(edge) {
    flows[edge]
  } else {
    i128(0)
  })
}

// Whether each node after the first `count` has all the machines that have been sent to it.
spec fn Dag.are_waiting(self, waiting: [List<Int>], sent: [i128], count: Int) -> Bool {
  waiting.size == @node_count and every to, jobs in waiting {
    if @ranks[to] >= count { jobs.size == @arriving(sent, to) }
  }
}

proof fn nothing_is_sent_at_first(dag: Dag, flows: [i128]) {
  require flows.size == dag.edges.size
  claim every to in 0..dag.node_count { dag.arriving(dag.sent(flows, 0, []), to) == 0 }
}

// When a node's turn comes, all of its machines have arrived, and none has left.
proof fn node_has_its_machines(dag: Dag, flows: [i128], rank: Int) {
  require flows.size == dag.edges.size,
    0 <= rank < dag.node_count,
    every flow in flows { flow >= 0 }

  spec node = dag.order[rank]
  spec sent = dag.sent(flows, rank, [])
  claim dag.arriving(sent, node) == dag.arriving(flows, node) and dag.leaving(sent, node) == 0
}

// No node follows the last job of a machine that's here.
proof fn last_job_is_free(
  dag: Dag,
  waiting: [List<Int>],
  here: [Int],
  previous: [Int?],
  count: Int,
) {
  require dag.tracks_machines(waiting, here, previous, count),
    every job in here { dag.has_node(job) }
  claim if here.last() is some(job) {
    here.count_of(job) == 1
      and appearances(waiting, job) == 0
      and dag.ranks[job] < count
      and every link in previous { link != job }
  }
}

// Following one of a node's edges moves its flow, and never more than should leave the node in all.
proof fn edge_is_followed(dag: Dag, flows: [i128], rank: Int, edges: [Int], at: Int) {
  require flows.size == dag.edges.size,
    0 <= rank < dag.node_count,
    every flow in flows { flow >= 0 }
  require 0 <= at < edges.size, is_ascending(edges)
  require 0 <= edges[at] < flows.size, dag.edges[edges[at]].0 == dag.order[rank]

  spec edge = edges[at]
  spec node = dag.order[rank]
  spec before = dag.sent(flows, rank, edges[..at])
  spec after = dag.sent(flows, rank, edges[..at + 1])
  claim every to in 0..dag.node_count {
    dag.arriving(after, to)
      == dag.arriving(before, to) + if to == dag.edges[edge].1 { flows[edge] } else { 0 }
  } by {
    flow.one_arc_changes(dag.edges, before, after, edge, dag.edges.size, to)
  }

  claim dag.leaving(before, node) + flows[edge] == dag.leaving(after, node)
  claim dag.leaving(after, node) <= dag.leaving(flows, node)

  flow.one_arc_changes(dag.edges, before, after, edge, dag.edges.size, node)
  flow.totals_of_part(dag.edges, after, flows, dag.edges.size, node)
}

// Why no plan costs less than the floor that some sound prices give.
//
// With its fee, each machine pays at least the shares of its own jobs, and each job is on just one
// machine.

part of chains

proof fn plan_is_above_floor(
  dag: Dag,
  costs: Costs,
  mode: Mode,
  prices: Prices,
  machines: [List<Int>],
  routes: [List<Int>],
) {
  require dag.are_sound(costs, mode, prices), dag.is_plan(mode, machines, routes)
  claim costs.of_plan(machines, routes) >= prices.floor(costs, machines.size)

  partition_adds_up(dag, machines, job => prices.share(costs, job))
  prove every jobs in machines {
    costs.of_machine(jobs, routes) + prices.fee >= jobs.sum(job => prices.share(costs, job))
  } by {
    machine_pays_shares(dag, costs, mode, prices, jobs, routes, jobs.size - 1)
  }

  fees_add_up(
    machines,
    prices.fee,
    jobs => costs.of_machine(jobs, routes),
    jobs => jobs.sum(job => prices.share(costs, job)),
  )
}

proof fn fees_add_up(
  machines: [List<Int>],
  fee: Int,
  paid: fn(List<Int>) -> Int,
  owed: fn(List<Int>) -> Int,
) {
  require every jobs in machines { paid(jobs) + fee >= owed(jobs) }
  decreases machines.size
  claim machines.sum(paid) + fee * machines.size >= machines.sum(owed)

  if machines.size > 0 { fees_add_up(machines[..machines.size - 1], fee, paid, owed) }
}

// By the time that a machine gets to one of its jobs, it's paid the shares of those before, and the
// first part of this one's.
proof fn machine_pays_shares(
  dag: Dag,
  costs: Costs,
  mode: Mode,
  prices: Prices,
  jobs: [Int],
  routes: [List<Int>],
  at: Int,
) {
  require dag.are_sound(costs, mode, prices), dag.is_run(mode, jobs, routes), 0 <= at < jobs.size
  require every job in jobs { dag.has_node(job) }
  decreases at
  claim prices.fee + costs.of_start(jobs[0]) + costs.of_travel(jobs[..at], routes)
    >= jobs[..at].sum(job => prices.share(costs, job))
      + min(prices.arriving[jobs[at]], costs.of_start(jobs[at]) + prices.fee)

  if at > 0 {
    machine_pays_shares(dag, costs, mode, prices, jobs, routes, at - 1)
    route_costs_its_gain(dag, costs, mode, prices, jobs[at - 1], jobs[at], routes[jobs[at - 1]])
  }
}

proof fn route_costs_its_gain(
  dag: Dag,
  costs: Costs,
  mode: Mode,
  prices: Prices,
  from: Int,
  to: Int,
  route: [Int],
) {
  require dag.are_sound(costs, mode, prices), dag.is_route(mode, from, to, route)
  decreases route.size
  claim costs.of_route(route) >= prices.arriving[to] - prices.leaving[from]

  last = route.size - 1
  if last > 0 {
    route_costs_its_gain(dag, costs, mode, prices, from, dag.edges[route[last]].0, route[..last])
  }
}

// A sum over all the nodes can be taken one sequence at a time.
proof fn partition_adds_up(dag: Dag, sequences: [List<Int>], value: fn(Int) -> Int) {
  require dag.is_partition(sequences)
  claim sequences.sum(sequence => sequence.sum(value)) == range_list(0, dag.node_count).sum(value)

  nodes = range_list(0, dag.node_count)
  prove every sequence in sequences {
    sequence.sum(value) == nodes.sum(node => value(node) * sequence.count_of(node))
  } by {
    sum_by_node(sequence, dag.node_count, value)
  }

  prove every node in nodes {
    value(node) == sequences.sum(sequence => value(node) * sequence.count_of(node))
  } by {
    sum_scaled(
      sequences,
      value(node),
      sequence => sequence.count_of(node),
      sequence => value(node) * sequence.count_of(node),
    )
  }

  sum_by_rows_or_columns(
    sequences,
    nodes,
    (sequence, node) => value(node) * sequence.count_of(node),
    sequence => sequence.sum(value),
    value,
  )
}

proof fn sum_by_node(sequence: [Int], size: Int, value: fn(Int) -> Int) {
  require every node in sequence { 0 <= node < size }
  decreases sequence.size
  claim sequence.sum(value)
    == range_list(0, size).sum(node => value(node) * sequence.count_of(node))

  if sequence.last() is some(last) {
    rest = sequence[..sequence.size - 1]
    sum_by_node(rest, size, value)
    sum_differs_at(
      range_list(0, size),
      last,
      node => value(node) * rest.count_of(node),
      node => value(node) * sequence.count_of(node),
    )
  }
}

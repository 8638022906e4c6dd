// Why no plan has fewer machines than the mode's fewest chains or paths.

part of chains

proof fn route_reaches(dag: Dag, from: Int, to: Int, route: [Int]) {
  require dag.is_route(:ordinary, from, to, route)
  decreases route.size
  claim dag.reaches(from, to)

  last = route.size - 1
  if last > 0 {
    route_reaches(dag, from, dag.edges[route[last]].0, route[..last])
  }
}

proof fn plan_is_cover(dag: Dag, mode: Mode, machines: [List<Int>], routes: [List<Int>]) {
  require dag.is_plan(mode, machines, routes)
  claim if mode == :strict { dag.is_path_cover(machines) } else { dag.is_chain_cover(machines) }

  prove every jobs in machines {
    if mode == :strict { dag.is_path(jobs) } else { dag.is_chain(jobs) }
  } by {
    prove every at in 1..jobs.size { dag.reaches(jobs[at - 1], jobs[at]) } by {
      route_reaches(dag, jobs[at - 1], jobs[at], routes[jobs[at - 1]])
    }
  }
}

proof fn obstacle_holds(
  dag: Dag,
  mode: Mode,
  need: TooFewMachines,
  machines: [List<Int>],
  routes: [List<Int>],
) {
  require dag.is_need(mode, need), dag.is_plan(mode, machines, routes)
  claim machines.size >= need.needed

  plan_is_cover(dag, mode, machines, routes)
  match need.evidence {
    :unordered(nodes) => cover_is_no_smaller(dag, machines, nodes)
    :bottleneck(bottleneck) => paths_are_no_fewer(dag, machines, bottleneck)
  }
}

proof fn obstacle_holds_for_all(dag: Dag, mode: Mode, need: TooFewMachines) {
  require dag.is_need(mode, need)
  claim dag.needs_at_least(mode, need.needed)

  prove every machines: List<List<Int>> {
    every routes: List<List<Int>> {
      if dag.is_plan(mode, machines, routes) { machines.size >= need.needed }
    }
  } by {
    obstacle_holds(dag, mode, need, machines, routes)
  }
}

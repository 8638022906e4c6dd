// Why sorting a current plan's machines, and choosing its edges, never loses a chance to keep it.

part of chains

proof fn order_of_machines_is_ignored(
  dag: Dag,
  costs: Costs,
  sorted: [List<Int>],
  given: [List<Int>],
) {
  require is_permutation(sorted, given)
  claim every routes: List<List<Int>> {
    if dag.is_plan(:strict, given, routes) {
      dag.is_plan(:strict, sorted, routes)
        and dag.is_path_cover(sorted)
        and costs.of_plan(sorted, routes) == costs.of_plan(given, routes)
    }
  }
}

proof fn best_edges_cost_least(dag: Dag, costs: Costs, machines: [List<Int>], best: [List<Int>]) {
  require dag.is_plan(:strict, machines, best), dag.takes_best_edges(costs, best)
  claim every routes: List<List<Int>> {
    if dag.is_plan(:strict, machines, routes) {
      costs.of_plan(machines, best) <= costs.of_plan(machines, routes)
    }
  } by {
    prove every jobs in machines {
      costs.of_machine(jobs, best) <= costs.of_machine(jobs, routes)
    } by {
      best_run_costs_least(dag, costs, jobs, best, routes)
    }
  }
}

proof fn best_run_costs_least(
  dag: Dag,
  costs: Costs,
  jobs: [Int],
  best: [List<Int>],
  routes: [List<Int>],
) {
  require dag.is_run(:strict, jobs, best),
    dag.is_run(:strict, jobs, routes),
    dag.takes_best_edges(costs, best)
  claim costs.of_travel(jobs, best) <= costs.of_travel(jobs, routes)

  prove every at in 1..jobs.size {
    costs.of_route(best[jobs[at - 1]]) <= costs.of_route(routes[jobs[at - 1]])
  }
}

// What a plan is, and what it costs.
//
// In the claims, a plan is a list of each machine's jobs, and a list of the route after each job.

part of chains

// A machine goes from each job to the next by one or more edges, or in the stricter mode by one.
pub type Mode = ordinary | strict

// A cost for each edge, in the order that the edges were given, and for starting and for ending at
// each job. Start or end costs that are left out are zero. Any cost may be zero or negative.
pub data Costs { edges: List<Int>, starts: List<Int>? = none, ends: List<Int>? = none }

pub fn Costs.fits(self, dag: Dag) -> Bool {
  @edges.size == dag.edges.size
    and (@starts is not some(starts) or starts.size == dag.node_count)
    and (@ends is not some(ends) or ends.size == dag.node_count)
}

fn Costs.start(self, job: Int) -> Int {
  if @starts is some(starts) { starts[job] } else { 0 }
}

fn Costs.end(self, job: Int) -> Int {
  if @ends is some(ends) { ends[job] } else { 0 }
}

// Whether a machine may go from one job to another by these edges.
pub spec fn Dag.is_route(self, mode: Mode, from: Int, to: Int, route: [Int]) -> Bool {
  (if mode == :strict { route.size == 1 } else { route.size >= 1 })
    and (every edge in route { 0 <= edge < @edges.size })
    and @edges[route[0]].0 == from
    and (every at in 1..route.size { @edges[route[at - 1]].1 == @edges[route[at]].0 })
    and @edges[route[route.size - 1]].1 == to
}

// Whether the route after each of these jobs leads to the next, and there's none after the last.
pub spec fn Dag.is_run(self, mode: Mode, jobs: [Int], routes: [List<Int>]) -> Bool {
  jobs.size > 0
    and (every job in jobs { 0 <= job < routes.size })
    and (every at in 1..jobs.size {
      @is_route(mode, jobs[at - 1], jobs[at], routes[jobs[at - 1]])
    })
    and routes[jobs[jobs.size - 1]].is_empty()
}

// Whether every job is on exactly one machine, and each machine can get through its jobs.
pub spec fn Dag.is_plan(self, mode: Mode, machines: [List<Int>], routes: [List<Int>]) -> Bool {
  @is_partition(machines) and every jobs in machines { @is_run(mode, jobs, routes) }
}

pub spec fn Costs.of_start(self, job: Int) -> Int { @starts?.get(job) else 0 }
pub spec fn Costs.of_end(self, job: Int) -> Int { @ends?.get(job) else 0 }

pub spec fn Costs.of_route(self, route: [Int]) -> Int { route.sum(edge => @edges.get(edge) else 0) }

// What a machine pays for the routes after these jobs.
pub spec fn Costs.of_travel(self, jobs: [Int], routes: [List<Int>]) -> Int {
  jobs.sum(job => if 0 <= job < routes.size { @of_route(routes[job]) } else { 0 })
}

pub spec fn Costs.of_machine(self, jobs: [Int], routes: [List<Int>]) -> Int {
  if jobs.is_empty() { return 0 }
  @of_start(jobs[0]) + @of_travel(jobs, routes) + @of_end(jobs[jobs.size - 1])
}

pub spec fn Costs.of_plan(self, machines: [List<Int>], routes: [List<Int>]) -> Int {
  machines.sum(jobs => @of_machine(jobs, routes))
}

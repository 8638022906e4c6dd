// Slow and obvious answers about plans, from the rules in README.md. Nothing here calls the
// package.

import random
import ./model { Sample }

// A graph with all of its costs.
pub data Timetable { sample: Sample, edge_costs: List<Int>, starts: List<Int>, ends: List<Int> }

pub type Spread = with_ties | positive | mixed | extreme

fn random_cost(edit rng: random.Rng, spread: Spread) -> Int {
  match spread {
    :with_ties => rng.between(-1, 1)
    :positive => rng.below(100)
    :mixed => rng.between(-100, 100)
    :extreme => [Int.min_value(), -1, 0, 1, Int.max_value() - 1, Int.max_value()][rng.below(6)]
  }
}

// In some timetables, starting and ending cost nothing.
pub fn random_timetable(edit rng: random.Rng, sample: Sample, spread: Spread) -> Timetable {
  edge_costs = sample.edges.map(_ => random_cost(edit rng, spread))
  is_free = rng.below(3) == 0
  var depot_costs = List.filled(2 * sample.node_count, 0)
  if not is_free {
    depot_costs = depot_costs.map(_ => random_cost(edit rng, spread))
  }

  (starts, ends) = (depot_costs[..sample.node_count], depot_costs[sample.node_count..])
  Timetable { sample, edge_costs, starts, ends }
}

// The least that it costs to go from each job to each other one, if a machine can.
pub fn Timetable.moves(self, is_strict: Bool) -> List<List<i128?>> {
  size = @sample.node_count
  var least = List.filled(size, List<i128?>.filled(size, none))
  for edge, (from, to) in @sample.edges { lower(edit least[from][to], @edge_costs[edge]) }
  if is_strict { return least }
  for via in 0..size {
    for from in 0..size {
      first = least[from][via] else continue
      for to in 0..size {
        if least[via][to] is some(second) { lower(edit least[from][to], first + second) }
      }
    }
  }

  least
}

fn lower(edit least: i128?, cost: i128) { least = min(least else cost, cost) }

// The least that a plan costs with each exact number of machines, if there is one. It tries every
// way to choose which job follows which.
pub fn Timetable.least_totals(self, is_strict: Bool) -> List<i128?> {
  size = @sample.node_count

  // For each set of jobs, as bits, the least that the jobs so far pay if just those follow them.
  var least = List<i128?>.filled(1 << size, none)
  least[0] = i128(0)
  for from, row in @moves(is_strict) {
    var next = List<i128?>.filled(1 << size, none)
    for followers, maybe_cost in least {
      cost = maybe_cost else continue
      lower(edit next[followers], cost + @ends[from])
      for to, move in row {
        if followers & (1 << to) != 0 { continue }
        if move is some(extra) { lower(edit next[followers | (1 << to)], cost + extra) }
      }
    }

    least = next
  }

  var totals = List<i128?>.filled(size + 1, none)
  for followers, maybe_cost in least {
    cost = maybe_cost else continue
    firsts = List.filled_by(size, job => job).filter(job => followers & (1 << job) == 0)
    lower(edit totals[firsts.size], cost + model.total_weight(firsts, @starts))
  }

  totals
}

// What a machine pays for these jobs and the route after each, or none if it can't go that way.
pub fn Timetable.machine_cost(self, is_strict: Bool, jobs: [Int], routes: [List<Int>]) -> i128? {
  var cost = i128(@starts[try jobs.first()]) + @ends[try jobs.last()]
  for at, route in routes {
    next = jobs.get(at + 1) else return if route.is_empty() { cost } else { none }
    if route.is_empty() or (is_strict and route.size > 1) { return none }

    var place = jobs[at]
    for edge in route {
      if @sample.edges[edge].0 != place { return none }
      place = @sample.edges[edge].1
      cost += @edge_costs[edge]
    }

    if place != next { return none }
  }

  none
}

// A current plan as it would come back if it were kept, with the route after each job.
pub data Roster { machines: List<List<Int>>, routes: List<List<Int>>, total: i128 }

// Costs a current plan, or returns none if it's out of date.
pub fn Timetable.roster(self, current: [List<Int>]) -> Roster? {
  machines = current.filter(jobs => not jobs.is_empty()).sorted()
  if not @sample.direct().is_cover(machines) { return none }

  var routes = List.filled(@sample.node_count, List<Int>()), total: i128 = 0
  for jobs in machines {
    for at in 1..jobs.size {
      edges = List
        .filled_by(@edge_costs.size, edge => edge)
        .filter(edge => @sample.edges[edge] == (jobs[at - 1], jobs[at]))
      routes[jobs[at - 1]] = [edges.sorted_by(edge => (@edge_costs[edge], edge))[0]]
    }

    total += @machine_cost(true, jobs, jobs.map(job => copy routes[job])) else panic("it's a cover")
  }

  Roster { machines, routes, total }
}

// Every plan in the stricter mode. Each edge is taken or left.
pub fn strict_plans(sample: Sample) -> List<List<List<Int>>> {
  var plans = [List.filled_by(sample.node_count, job => List.filled(1, job))].list()
  for (from, to) in Set.of(sample.edges) {
    plans.append(plans.filter_map(machines => {
      before = try machines.first_where(jobs => jobs.last() == from)
      after = try machines.first_where(jobs => jobs.first() == to)
      machines.filter(jobs => jobs != before and jobs != after) + [before + after]
    }))
  }

  plans
}

pub data Figures { arriving: List<i128>, leaving: List<i128>, fee: i128 }

// The check in README.md, step by step.
pub fn Timetable.passes_check(
  self,
  is_strict: Bool,
  figures: Figures,
  allowed: Int,
  total: i128,
) -> Bool {
  Figures { arriving, leaving, fee } = figures
  if arriving.size != @sample.node_count or leaving.size != @sample.node_count { return false }
  if fee < 0 { return false }
  for edge, (from, to) in @sample.edges {
    if @edge_costs[edge] < arriving[to] - leaving[from] { return false }
  }

  var shares: i128 = 0
  for job in 0..@sample.node_count {
    if not is_strict and arriving[job] < leaving[job] { return false }
    shares += min(arriving[job], @starts[job] + fee) + min(-leaving[job], @ends[job])
  }

  total == shares - fee * allowed
}

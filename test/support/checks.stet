// What the scripts in test/ share. Each check panics with the name of its case.

import chains { Costs, Dag, Mode, Plan }
import tasks
import ../../bench/shapes { Shape }

// The most CPU time, and the most bytes of memory, that one call may take.
pub data Limits { time: Duration, memory: Int = Size.max_items() }

// Returns the call's answer, unless it fails, panics or goes over a limit.
pub fn Limits.run<R: Copy + Owned, E: Copy + Shown>(
  self,
  name: Str,
  call: concurrent fn() -> R fails E,
) -> R {
  limits = tasks.Limits { cpu: :total(@time), memory: @memory }
  tasks.isolated(limits: limits, call) catch error { panic("{name}: {error}") }
}

// Building the graph doesn't count toward the limits.
pub fn Limits.plan(
  self,
  name: Str,
  shape: Shape,
  costs: Costs,
  mode: Mode,
  available: Int? = none,
) -> Plan {
  dag = Dag.new(shape.node_count, shape.edges)
  @run(name, () => dag.cheapest_plan(costs, mode, available))
}

pub fn check_totals(name: Str, plan: Plan, machine_count: Int, total: i128) {
  if plan.machines.size != machine_count or plan.total != total {
    panic("{name}: found {plan.machines.size} machines, which cost {plan.total}")
  }
}

pub fn check_machines(name: Str, plan: Plan, machines: [List<Int>], total: i128) {
  check_totals(name, plan, machines.size, total)
  if plan.machines != machines { panic("{name}: the machines have the wrong jobs") }
}

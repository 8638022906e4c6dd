// Plans a day in a print shop. An arrow from one job to another says that a press which has
// finished the first can go on to the second.

import chains { Dag }

data Job { name: Text, kilowatts: Int }

const jobs: List<Job> = [
  Job { name: "flyers", kilowatts: 3 },
  Job { name: "menus", kilowatts: 2 },
  Job { name: "posters", kilowatts: 9 },
  Job { name: "tickets", kilowatts: 1 },
  Job { name: "labels", kilowatts: 4 },
  Job { name: "maps", kilowatts: 5 },
]

// Each job's number is its position in the list above.
const arrows: List<(Int, Int)> = [(0, 2), (1, 2), (2, 3), (2, 4)]

fn names(nodes: [Int], separator: Str = ", ") -> Text {
  nodes.map(node => copy jobs[node].name).join(separator)
}

fn main() {
  dag = Dag.new(jobs.size, arrows)

  cover = dag.fewest_chains()
  Console.print("{cover.chains.size} presses can run every job:")
  for chain in cover.chains { Console.print("  {names(chain, " -> ")}") }
  Console.print("Fewer can't, since no two of these can share one: {names(cover.unordered)}")

  strict = dag.fewest_paths()
  Console.print("\nWith only direct arrows, it takes {strict.paths.size}:")
  for path in strict.paths { Console.print("  {names(path, " -> ")}") }
  Console.print("Fewer can't, since these jobs: {names(strict.bottleneck.nodes)}")
  Console.print("can only come just after these: {names(strict.bottleneck.predecessors)}")

  peak = dag.heaviest_unordered(jobs.map(job => job.kilowatts))
  Console.print("\nThe most power in use at once is {peak.weight} kW: {names(peak.nodes)}")
}

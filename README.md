# chains
A Stet package that covers an acyclic graph with the fewest chains, and finds the largest set of nodes
of which none reaches another. If an edge means that one job can follow another on the same machine,
the chains are a plan for the fewest machines, and the set shows why fewer won't do.

Add it with `stet add PATH/TO/chains you/chains`. Nodes are numbered from 0, so keep their names in a
list of your own.

```stet
import you/chains { Dag }

fn main() {
  // 0 and 1 lead to 2, which leads to 3 and 4.
  dag = Dag.new(5, [(0, 2), (1, 2), (2, 3), (2, 4)])

  cover = dag.fewest_chains()
  Console.print("{cover.chains}")  // [[0, 2, 3], [1, 4]]
  Console.print("{cover.unordered}")  // [0, 1]

  strict = dag.fewest_paths()
  Console.print("{strict.paths}")  // [[0], [1, 2, 3], [4]]

  heaviest = dag.heaviest_unordered([3, 2, 6, 1, 7])
  Console.print("{heaviest.nodes} weigh {heaviest.weight}")  // [3, 4] weigh 8
}
```

| Call | What it returns |
|-|-|
| `Dag.new(node_count, edges)` | The graph. Edges may repeat, and `node_count` is a Size, so passing a negative Int panics. It fails with `:no_such_node(edge, node)`, with `:cycle(nodes)`, or with `:too_large` above 2^29 nodes or edges. |
| `dag.fewest_chains()` | The fewest `chains` in which each member reaches the next by one or more edges, and as many `unordered` nodes. No chain can hold two of those, so each half shows that the other is best. |
| `dag.fewest_paths()` | The stricter mode: the fewest `paths` in which each member has an edge to the next. Its `bottleneck` has some `nodes` and all their direct `predecessors`. Only one node can follow each predecessor, so the rest have to start paths, and that's how many paths there are. |
| `dag.heaviest_unordered(weights)` | The unordered `nodes` with the greatest total `weight`, which is an i128. It takes one Int for each node, and panics on a list of another size. A node whose weight isn't positive is never chosen. |

Sets are in ascending order, and chains and paths are in order of their first nodes. Where several
answers are equally good, the same input always gets the same one, though another version of the
package may choose differently. demo/main.stet is a longer example, with named jobs.

## Speed
All three searches are flow problems on the graph's own edges. The transitive closure is never built,
so memory is linear, and nothing is recursive. On bench/main.stet's twelve shapes, with a million
nodes and up to three million edges, one core took these times, in about 600 MB:

| Call | Seconds |
|-|-|
| `Dag.new` | 0.1 to 0.4 |
| `fewest_chains` | 0.6 to 10 |
| `fewest_paths` | 0.4 to 5 |
| `heaviest_unordered`, with random weights | 3 to 24, but 49 and 117 for long chains with many edges between them |

**Some graphs take quadratic time, with or without weights,** so set a CPU limit if the graph comes from
someone else. The ones that are known are long, narrow strips in which many machines have to go a long
way, and the order of the edges matters. bench/worst.stet has the slowest found for two of the calls:

| Call | Nodes | Seconds | With twice the nodes |
|-|-|-|-|
| `fewest_chains` | 80,000 | 2.5 | 10 |
| `heaviest_unordered`, with weights that fall and then rise | 60,000 | 31 | 117 |

## What's proved
These hold for every input.

**Every call ends, and none panics,** provided that `heaviest_unordered` gets one weight for each node.

`Dag.new` accepts a graph just when it has no fault, and then the Dag has just the nodes and edges that
it was given. A refusal names a real fault: the graph's size, or else its first edge to a missing node,
or else a cycle.

For the three searches:
- Every node is in exactly one chain, no chain is empty, and each member reaches the next. The same
  goes for the paths, where each member has an edge to the next.
- No member of the unordered set reaches another, and the set has as many nodes as there are chains.
- No cover has fewer chains, no unordered set is larger, and no cover by direct edges has fewer paths.
- The bottleneck's predecessors are just the nodes that have an edge to one of its nodes, and the number
  of paths is the number of its nodes less the number of those.
- No member of the heaviest set reaches another, its weight is the sum of theirs, and no unordered
  set weighs more. Every member's weight is positive.
- Sets are in ascending order, and chains and paths are in order of their first nodes.

Each search also checks the flow solver's answer at run time, and the proof that the answer is right
goes by way of those checks. It's proved too that they never fail.

## Where the proofs stop
- They don't say how long a call takes, or how much memory it needs. A call that runs out of memory
  gets no answer, and one that's proved to end may still be very slow (see Speed).
- They take the claims of Stet's standard library and its graph package as given. Those are proved
  separately, apart from a few that are only assumed, such as that a sort only asks for the keys of
  the items that it was given.
- A caller's `claim never panics` can rely on them, but Stet refuses these calls under the caller's
  `must not panic`. Use `must only panic explicitly` there, with that claim on the function that calls.

## What's only tested
- **Speed.** The scripts in test/ run graphs of up to a million nodes, with their nodes and edges in
  regular and in random orders, and with equal and unequal weights. They're there to catch a change to
  quadratic time on those shapes, and wouldn't notice a slowdown of a few times. Memory, and the times
  under Speed, were measured by hand. No search has been run on a graph that's near the limit of 2^29.
- **That the claims mean what the spec does.** The answers are compared with exhaustive searches on all
  graphs of up to five nodes (four with weights) and on random ones, with another solver on weighted
  graphs of up to 120 nodes, and with known answers on the large graphs.
- That the two limits are 2^29, and the wording of a refusal.

// Costs and numbers of machines, for asking for a plan of any graph.

import chains { Costs, Dag, Mode }
import random
import ./shapes { Shape }

// Edge, start and end costs that are all between two bounds.
pub fn random_costs(shape: Shape, lowest: Int, highest: Int) -> Costs {
  var rng = random.new(10)
  Costs {
    edges: shape.edges.map(_ => rng.between(lowest, highest)),
    starts: List.filled_by(shape.node_count, _ => rng.between(lowest, highest)),
    ends: List.filled_by(shape.node_count, _ => rng.between(lowest, highest)),
  }
}

pub fn fewest_machines(dag: Dag, mode: Mode) -> Int {
  match mode {
    :ordinary => dag.fewest_chains().chains.size
    :strict => dag.fewest_paths().paths.size
  }
}

// Tests of the private parts. Those of the public calls are in tests/.

fn Routes.all(self) -> List<List<Int>> { List.filled_by(@passing.size, job => @after(job)) }

test "at a crossing, one machine does the job and the other passes it" {
  dag = Dag.new(5, [(0, 2), (1, 2), (2, 3), (2, 4)])
  routes = dag.routes_from_flows([1, 1, 1, 1], [0, 0, 1, 0, 0])
  expect routes.all() == [[0, 2], [1], [3], [], []]
}

test "a machine can start or end at a node that another passes" {
  dag = Dag.new(4, [(0, 1), (1, 2), (1, 3)])
  expect dag.routes_from_flows([1, 1, 1], [0, 1, 0, 0]).all() == [[0, 1], [2], [], []]

  joining = Dag.new(4, [(0, 2), (1, 2), (2, 3)])
  expect joining.routes_from_flows([1, 1, 1], [0, 0, 1, 0]).all() == [[0, 2], [1], [], []]
}

test "several machines share an edge, and an edge that has none is left out" {
  dag = Dag.new(8, [(0, 3), (1, 3), (2, 3), (3, 4), (3, 4), (4, 5), (4, 6), (4, 7)])
  routes = dag.routes_from_flows([1, 1, 1, 0, 3, 1, 1, 1], [0, 0, 0, 2, 2, 0, 0, 0])
  expect routes.all() == [[0, 4, 5], [1, 4, 6], [2], [4], [7], [], [], []]
}

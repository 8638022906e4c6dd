import random

// A vertex, its parent, and so on up to the root.
fn Tree.line_of(self, vertex: u32) -> List<u32> {
  var line: List<u32> = [vertex]
  while line.last() is some(last) and @parents[last] != last { line.push(@parents[last]) }
  line
}

fn Tree.vertices(self) -> List<u32> { List.filled_by(@parents.size, vertex => u32(vertex)) }

// Checks everything else against the parents.
fn Tree.check(self) {
  for top in @vertices() {
    var branch: List<u32> = [top]
    for at in 1..Int(@sizes[top]) { branch.push(@nexts[branch[at - 1]]) }
    expect branch.sorted() == @vertices().filter(vertex => @line_of(vertex).has(top))
    expect branch.last() == @lasts[top]
    expect @previous[@nexts[top]] == top
  }
}

test "a branch is turned over, to hang by its lowest vertex" {
  var tree = Tree.star(4)
  tree.move(1, 1, 0, 4)
  tree.move(2, 2, 1, 4)
  expect tree.parents == [4, 0, 1, 4, 4]

  tree.move(0, 2, 3, 4)
  expect tree.parents == [1, 2, 3, 4, 4]
  tree.check()
}

test "a root can be alone" { Tree.star(0).check() }

test "random moves keep the sizes and the ring right" (seed: u32) {
  var rng = random.new(seed)
  root = rng.between(1, 10)
  var tree = Tree.star(u32(root))
  for _ in 0..20 {
    (inner, outer) = (u32(rng.below(root)), u32(rng.between(0, root)))
    ancestor = tree.common_ancestor(inner, outer)
    expect tree.line_of(inner).first_where(vertex => tree.line_of(outer).has(vertex)) == ancestor

    tops = tree.line_of(inner).filter(vertex => not tree.line_of(outer).has(vertex))
    if tops.is_empty() { continue }
    turned = tops[..rng.between(1, tops.size)]
    var parents = copy tree.parents
    for at, vertex in turned {
      parents[vertex] = if at == 0 { outer } else { turned[at - 1] }
    }

    tree.move(turned[turned.size - 1], inner, outer, ancestor)
    expect tree.parents == parents
    tree.check()
  }
}

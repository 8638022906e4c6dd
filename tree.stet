// A rooted tree in which a branch can be moved without visiting its vertices.

// The vertices are also linked into a ring, in which each is followed by all of its descendants.
pub type Tree {
  // The root is its own parent.
  pub readonly parents: List<u32>,
  // How many vertices each branch has, counting the one at its top.
  pub readonly sizes: List<u32>,
  // Each vertex's neighbors in the ring, and the last vertex of its branch.
  pub readonly nexts: List<u32>,
  previous: List<u32>,
  pub readonly lasts: List<u32>,
}

// A tree whose root is the parent of all the vertices with lower numbers.
pub fn Tree.star(root: u32) -> Tree {
  count = Int(root) + 1
  var tree = Tree {
    parents: List.filled(count, root),
    sizes: List.filled(count, u32(1)),
    nexts: List.filled_by(count, vertex => u32((vertex + 1) % count)),
    previous: List.filled_by(count, vertex => u32((vertex + root) % count)),
    lasts: List.filled_by(count, vertex => u32(vertex)),
  }

  tree.sizes[root] = u32(count)
  tree.lasts[root] = tree.previous[root]
  tree
}

// The top of the smallest branch that has both vertices.
pub fn Tree.common_ancestor(self, one: u32, other: u32) -> u32 {
  var left = one, right = other
  while left != right {
    if @sizes[left] < @sizes[right] { left = @parents[left] } else { right = @parents[right] }
  }

  left
}

// Cuts off the branch at `top`, and hangs it by one of its vertices, `inner`, from one that's
// outside it. `ancestor` has to be the common ancestor of those two.
pub fn Tree.move(edit self, top: u32, inner: u32, outer: u32, ancestor: u32) {
  @cut(top, ancestor)
  @turn_over(top, inner)
  @hang(inner, outer, ancestor)
}

// Leaves a branch in a ring of its own.
fn Tree.cut(edit self, top: u32, ancestor: u32) {
  (before, last) = (@previous[top], @lasts[top])
  @link(before, @nexts[last])
  @link(last, top)
  @replace_last(@parents[top], last, before)

  var vertex = @parents[top]
  while vertex != ancestor {
    @sizes[vertex] -= @sizes[top]
    vertex = @parents[vertex]
  }
}

// Gives a branch that's been cut off a new top, by reversing the path between the two.
fn Tree.turn_over(edit self, top: u32, new_top: u32) {
  var path = List<u32>(), vertex = new_top
  while vertex != top {
    path.push(vertex)
    vertex = @parents[vertex]
  }

  var parent = top
  for child in reverse path {
    // What's left of the parent's branch goes after the child's descendants.
    @link(@previous[child], @nexts[@lasts[child]])
    if @lasts[parent] == @lasts[child] { @lasts[parent] = @previous[child] }
    @link(@lasts[child], parent)
    @link(@lasts[parent], child)
    @lasts[child] = @lasts[parent]

    size = @sizes[parent]
    @sizes[parent] -= @sizes[child]
    @sizes[child] = size
    @parents[parent] = child
    parent = child
  }
}

fn Tree.hang(edit self, top: u32, parent: u32, ancestor: u32) {
  last = @lasts[top]
  @parents[top] = parent
  @link(last, @nexts[parent])
  @link(parent, top)
  @replace_last(parent, parent, last)

  var vertex = parent
  while vertex != ancestor {
    @sizes[vertex] += @sizes[top]
    vertex = @parents[vertex]
  }
}

fn Tree.link(edit self, vertex: u32, next: u32) {
  @nexts[vertex] = next
  @previous[next] = vertex
}

// Changes the last vertex of each branch, from this one up, that used to end with `former`.
fn Tree.replace_last(edit self, lowest: u32, former: u32, last: u32) {
  var vertex = lowest
  while @lasts[vertex] == former {
    @lasts[vertex] = last
    vertex = @parents[vertex]
  }
}

// Large graphs of the shapes that tend to slow a flow solver down. Each has about `size` nodes.

import random

pub data Shape { node_count: Size, edges: List<(Int, Int)> }

// The same graph with its edges in a random order, and each node renamed to its label.
pub fn Shape.scrambled(self, labels: [Int]) -> Shape {
  var rng = random.new(5), edges = @edges.map(((from, to)) => (labels[from], labels[to]))
  rng.shuffle(edit edges)
  Shape { node_count: @node_count, edges }
}

// The same graph with its edges as they are, reversed or shuffled.
pub fn Shape.reordered(self, edit rng: random.Rng) -> Shape {
  var edges = copy @edges
  match rng.below(3) {
    0 => {}
    1 => edges.reverse()
    else => rng.shuffle(edit edges)
  }

  Shape { node_count: @node_count, edges }
}

// The nodes' numbers, in a random order.
pub fn Shape.random_labels(self) -> List<Int> {
  var rng = random.new(6), labels = List.filled_by(@node_count, node => node)
  rng.shuffle(edit labels)
  labels
}

pub fn path(size: Size) -> Shape { grid(1, size) }

pub fn grid(rows: Size, columns: Size) -> Shape {
  var edges = List<(Int, Int)>()
  for node in 0..rows * columns {
    if (node + 1) % columns != 0 { edges.push((node, node + 1)) }
    if node >= columns { edges.push((node - columns, node)) }
  }

  Shape { node_count: rows * columns, edges }
}

// A row of nodes, with an edge between each and the next. The pattern says which edges lead
// forward, and repeats.
pub fn zigzag(size: Size, pattern: [Bool]) -> Shape {
  edges = List.filled_by(size - 1, node => {
    if pattern[node % pattern.size] { (node, node + 1) } else { (node + 1, node) }
  })

  Shape { node_count: size, edges }
}

// Each node has edges to some random ones among the next `span`.
pub fn band(size: Size, span: Size, degree: Size) -> Shape {
  var rng = random.new(1), edges = List<(Int, Int)>()
  for node in 0..size - 1 {
    for _ in 0..degree {
      edges.push((node, node + 1 + rng.below(min(span, size - 1 - node))))
    }
  }

  Shape { node_count: size, edges }
}

// Each node has edges to some random ones in the next layer.
pub fn layers(size: Size, width: Size, degree: Size) -> Shape {
  var rng = random.new(2), edges = List<(Int, Int)>()
  for node in 0..size - width {
    next_layer = (node / width + 1) * width
    for _ in 0..degree {
      edges.push((node, next_layer + rng.below(min(width, size - next_layer))))
    }
  }

  Shape { node_count: size, edges }
}

// A third of the nodes lead to a long neck, which leads to another third. Every chain has to pass
// through the neck, whose layers are joined completely.
pub fn hourglass(size: Size, neck_width: Size) -> Shape {
  third = size / 3 / neck_width * neck_width
  var edges = List<(Int, Int)>()
  for node in 0..third {
    edges.push((node, third + node % neck_width))
    edges.push((2 * third - 1 - node % neck_width, 2 * third + node))
  }

  for node in third..2 * third - neck_width {
    for k in 0..neck_width { edges.push((node, (node / neck_width + 1) * neck_width + k)) }
  }

  Shape { node_count: 3 * third, edges }
}

// A path that sources join all along its first half, and sinks leave all along its second.
pub fn comb(size: Size) -> Shape {
  spine = size / 2
  var edges = path(spine).edges
  for node in 0..spine {
    edges.push(if node < spine / 2 { (spine + node, node) } else { (node, spine + node) })
  }

  Shape { node_count: 2 * spine, edges }
}

// Two rails, whose edges go forward by their strides, with a rung from each node of the first to
// the second. Sources join the first rail all along its first half, and sinks leave all along its
// second.
pub fn ladder(size: Size, strides: (Size, Size)) -> Shape {
  rail = size / 3
  var edges = List<(Int, Int)>()
  for node in 0..rail - strides.0 { edges.push((node, node + strides.0)) }
  for node in rail..2 * rail - strides.1 { edges.push((node, node + strides.1)) }
  for node in 0..rail { edges.push((node, rail + node)) }
  for node in 0..rail {
    edges.push(if node < rail / 2 { (2 * rail + node, node) } else { (node, 2 * rail + node) })
  }

  Shape { node_count: 3 * rail, edges }
}

// Some hidden chains, with random edges between them.
pub fn braid(size: Size, width: Size, degree: Size) -> Shape {
  var rng = random.new(3), edges = band(size, size, degree).edges
  var ends = List.filled_by(width, node => node)
  for node in width..size {
    edges.push((replace(edit ends[rng.below(width)], node), node))
  }

  Shape { node_count: size, edges }
}

// The subsets of a set, each with an edge to those that have one more member.
pub fn subsets(members: Size) -> Shape {
  var edges = List<(Int, Int)>()
  for set in 0..1 << members {
    for member in 0..members {
      if set & (1 << member) == 0 { edges.push((set, set | (1 << member))) }
    }
  }

  Shape { node_count: 1 << members, edges }
}

// The numbers from 1 to size, each with an edge to its multiples.
pub fn divisors(size: Size) -> Shape {
  var edges = List<(Int, Int)>()
  for number in 1..=size {
    for times in 2..=size / number { edges.push((number - 1, number * times - 1)) }
  }

  Shape { node_count: size, edges }
}

// Each node has an edge to those from `shortest` to `longest` further on.
pub fn steps(size: Size, shortest: Size, longest: Size) -> Shape {
  var edges = List<(Int, Int)>()
  for from in 0..size {
    for to in from + shortest..min(from + longest + 1, size) { edges.push((from, to)) }
  }

  Shape { node_count: size, edges }
}

// Each node in the first half has an edge to its own in the second, and to those just after that,
// up to `choices` in all.
pub fn two_shifts(size: Size, choices: Size) -> Shape {
  half = size / 2
  var edges = List<(Int, Int)>()
  for early in 0..half {
    for late in early..min(early + choices, half) { edges.push((early, half + late)) }
  }

  Shape { node_count: 2 * half, edges }
}

// Half of the nodes lead to one, which leads to the other half.
pub fn hub(size: Size) -> Shape {
  half = size / 2
  var edges = List.filled_by(half, early => (early, half))
  for late in half + 1..=2 * half { edges.push((half, late)) }

  Shape { node_count: 2 * half + 1, edges }
}

// Copies of a graph, with no edges between them.
pub fn Shape.repeated(self, times: Size) -> Shape {
  var edges = List<(Int, Int)>()
  for time in 0..times {
    offset = time * @node_count
    for (from, to) in @edges { edges.push((offset + from, offset + to)) }
  }

  Shape { node_count: times * @node_count, edges }
}

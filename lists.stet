// Helpers for lists, which know nothing of graphs.

part of chains

// Whether each number is less than all those after it.
pub spec fn is_ascending(nodes: [Int]) -> Bool {
  every later in 0..nodes.size {
    every earlier in 0..later { nodes[earlier] < nodes[later] }
  }
}

// The positions of the flags that are set, in ascending order.
fn flagged(flags: [Bool]) -> List<Int> {
  claim is_ascending(result)
  claim every at in result { 0 <= at < flags.size and flags[at] }
  claim every at, is_set in flags {
    if is_set { result.has(at) }
  }

  var positions = List<Int>()
  for at, is_set in flags {
    if is_set { positions.push(at) }
  }

  positions
}

// Removes some of the items, and returns them. This and merge only move the smaller part, so that a
// crowd of machines can go down a long path without being copied at each step.
fn detach(edit items: List<Int>, count: Int) -> List<Int> {
  require 0 <= count <= items.size
  claim every item in result { (old items).has(item) }
  claim every item in items { (old items).has(item) }
  claim result.size == count and items.size == (old items).size - count
  claim every item: Int {
    result.count_of(item) + items.count_of(item) == (old items).count_of(item)
  }

  if 2 * count <= items.size { return items.split_off(items.size - count) }
  rest = items.split_off(count)
  replace(edit items, rest)
}

// Adds some more items, in no particular order.
fn merge(edit items: List<Int>, take more: List<Int>) {
  claim every item in items { (old items).has(item) or (old more).has(item) }
  claim items.size == (old items).size + (old more).size
  claim every item: Int {
    items.count_of(item) == (old items).count_of(item) + (old more).count_of(item)
  }

  if more.size > items.size { swap(edit items, edit more) }
  items.extend(more)
}

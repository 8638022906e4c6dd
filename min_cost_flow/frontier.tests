import random

expect Frontier.new().pop() is none

test "the greatest distance comes last" {
  var frontier = Frontier.new()
  frontier.push(Visit { distance: Int.max_value(), vertex: 1 })
  frontier.push(Visit { distance: 0, vertex: 2 })
  expect frontier.pop()?.vertex == 2 and frontier.pop()?.vertex == 1 and frontier.pop() is none
}

test "each visit comes out once, when it's among the nearest" (seed: u32) {
  var rng = random.new(seed), frontier = Frontier.new(), waiting = List<Visit>(), reached = 0
  for vertex in 0..100 {
    visit = Visit { distance: reached + rng.below(1 << rng.below(40)), vertex: u32(vertex) }
    frontier.push(visit)
    waiting.push(visit)
    while not waiting.is_empty() and (vertex == 99 or rng.below(3) == 0) {
      nearest = frontier.pop() else panic("a visit is waiting")
      expect waiting.all(other => other.distance >= nearest.distance)
      _ = waiting.swap_remove(waiting.find(nearest) else panic("it was pushed"))
      reached = nearest.distance
    }
  }

  expect frontier.pop() is none
}

// Lets a random test name what it may do next, and say how often.

import random { Rng }

// Draws one of the choices, each in proportion to the weight beside it.
pub fn draw<T: Copy>(edit rng: Rng, odds: [(T, Int)]) -> T {
  var left = rng.below(odds.sum(each => each.1))
  for (choice, weight) in odds {
    if left < weight { return choice }
    left -= weight
  }

  panic("the draw is below the total")
}

test "each choice is drawn in proportion to its weight" {
  var rng = random.new(1)
  drawn = List.filled_by(4000, _ => draw(edit rng, [('a', 1), ('b', 0), ('c', 3)]))
  expect 900 < drawn.count(each => each == 'a') < 1100 and not drawn.has('b')
}

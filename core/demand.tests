import ./samples { five_sites }

test "reports add up, and zeros take no room" {
  var demand = Demand.new()
  demand.add(3, 2, 0)
  demand.add(3, 5, 0)
  demand.add(1, 0, 4)
  expect demand.reads == Tally.of_pairs([(3, 7)]) and demand.writes == Tally.of_pairs([(1, 4)])
  expect demand.total == 11
}

test "a link splits the counts in two" {
  totals = Totals.of(five_sites(), Tally.of_pairs([(0, 1), (1, 2), (2, 4), (3, 8), (4, 16)]))
  expect totals.on_side(1, 0) == 2 + 8 + 16 and totals.on_side(0, 1) == 1 + 4
  expect totals.on_side(3, 1) == 8 and totals.on_side(1, 3) == 1 + 2 + 4 + 16
}

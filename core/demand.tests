test "reports add up, and zeros take no room" {
  var demand = Demand.new()
  demand.add(3, 2, 0)
  demand.add(3, 5, 0)
  demand.add(1, 0, 4)
  expect demand.reads == Tally.of_pairs([(3, 7)]) and demand.writes == Tally.of_pairs([(1, 4)])
  expect demand.total == 11
}

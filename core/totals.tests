import ./samples { five_sites, tree_of }

test "a link splits the counts in two" {
  totals = Totals.of(five_sites(), Tally.of_pairs([(0, 1), (1, 2), (2, 4), (3, 8), (4, 16)]))
  expect totals.on_side(1, 0) == 2 + 8 + 16 and totals.on_side(0, 1) == 1 + 4
  expect totals.on_side(3, 1) == 8 and totals.on_side(1, 3) == 1 + 2 + 4 + 16
}

test "a few requests on a wide tree are added up along their paths alone" {
  // This is five_sites, with 1,000 more leaves at site 2.
  tree = tree_of(List.filled_by(1004, at => if at < 4 { at / 2 } else { 2 }))
  totals = Totals.of(tree, Tally.of_pairs([(3, 8), (1, 2), (500, 1)]))
  expect totals.on_side(1, 0) == 2 + 8 and totals.on_side(0, 1) == 1
  expect totals.on_side(4, 1) == 0 and totals.on_side(1, 4) == 1 + 2 + 8
  expect totals.subtrees_with_requests() is :listed(sites) and sites.sorted() == [0, 1, 2, 3, 500]
}

test "a request far down a line is added up in one pass over the sites" {
  totals = Totals.of(tree_of(List.filled_by(1000, at => at)), Tally.of_pairs([(900, 3)]))
  expect totals.on_side(900, 899) == 3 and totals.on_side(901, 900) == 0
  expect totals.subtrees_with_requests() is :too_many_to_list
}

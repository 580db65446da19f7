import ./samples { region_of, tree_of }

const largest = Int.max_value()

// The arguments are a credit, a saving and a price.
test next_credit {
  8, 8, 20                  => 16
  16, each(4, 8), 20        => 20
  8, -6, 20                 => 2
  2, each(-2, -100), 20     => 0
  16, each(-6, 0, 2), 10    => 10
  16, -7, 10                => 9
  0, each(-1, 0, 1), 0      => 0
  largest, largest, largest => largest
  largest, -largest, 0      => 0
}

test "a price is the size times the link's cost, in either direction" {
  (site, anchor) = each((0, 1), (1, 0))
  expect price(tree_of([0], 7), 3, Change { kind: each(Kind.all), site, anchor }) == 21
}

// Gives each change a credit of 1. A change is a kind, a site and an anchor.
fn credited(region: Region, changes: [(Kind, Site, Site)]) -> Credits {
  var credits = Credits.new()
  for (kind, site, anchor) in changes {
    credits.put(proof_only(region), Change { kind, site, anchor }, 1)
  }

  credits
}

test "a second copy ends every move, and its own expansion" {
  lone = region_of([1])
  var credits = credited(lone, [(:expand, 3, 1), (:expand, 4, 1), (:move, 3, 1), (:move, 0, 1)])
  credits.forget_for_copy(lone, 3, 1)
  expect credits == credited(lone, [(:expand, 4, 1)])
}

test "a copy's contraction ends once another is made from it" {
  pair = region_of([0, 1])
  var credits = credited(pair, [(:contract, 0, 1), (:contract, 1, 0), (:expand, 2, 0)])
  credits.forget_for_copy(pair, 3, 1)
  expect credits == credited(pair, [(:contract, 0, 1), (:expand, 2, 0)])
}

test "a drop ends the expansions from its site, and a last copy's contraction" {
  pair = region_of([0, 1])
  ended: List<(Kind, Site, Site)> = [(:contract, 0, 1), (:contract, 1, 0), (:expand, 2, 0)]
  kept: List<(Kind, Site, Site)> = each([], [(:expand, 3, 1), (:expand, 4, 1)])
  var credits = credited(pair, ended + kept)
  credits.forget_for_drop(pair, 0, 1)
  expect credits == credited(pair, kept)
}

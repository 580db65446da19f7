import ./samples { tree_of }

// The sites are in a line, 0 - 1 - 2, whose links cost 10 each.
fn traffic_on_line(rent: Int) -> Traffic {
  var demand = Demand.new()
  demand.add(0, 1, 2)
  demand.add(1, 4, 8)
  demand.add(2, 16, 32)
  Traffic.of(tree_of([0, 1], 10), demand, rent)
}

fn saving(kind: Kind, site: Site, anchor: Site, rent: Int = 0) -> Int {
  traffic_on_line(rent).saving(Change { kind, site, anchor })
}

test "a new copy spares its side's reads, and attracts the other side's writes" {
  expect saving(:expand, 2, 1) == 10 * (16 - (2 + 8))
  expect saving(:expand, 0, 1) == 10 * (1 - (8 + 32))
}

test "dropping a copy does the opposite" {
  expect saving(:contract, 2, 1) == 10 * ((2 + 8) - 16)
  expect saving(:contract, 0, 1) == 10 * ((8 + 32) - 1)
}

test "a move trades one side's requests for the other's" {
  expect saving(:move, 2, 1) == 10 * (48 - 15)
  expect saving(:move, 0, 1) == 10 * (3 - 60)
}

test "an expansion saves one rent less, a contraction one more, and a move the same" {
  (kind, more) = each((Kind.expand, -7), (Kind.contract, 7), (Kind.move, 0))
  expect saving(kind, 2, 1, rent: 7) == saving(kind, 2, 1) + more
}

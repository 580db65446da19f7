import ./samples { region_of }

fn held_at(sites: [Site]) -> Placement { Placement.new(region_of(sites)) }

fn moving_from_1_to_3() -> Placement {
  var placement = held_at([1])
  placement.report(3, 0, 5)
  _ = placement.end_period()
  placement
}

test "a move's drop comes only after its copy is confirmed" {
  var placement = moving_from_1_to_3()
  expect placement.next_action() == :copy_to(3, 1)
  placement.confirm()
  expect placement.region.sites == Set<Site>.of([1, 3]) and placement.next_action() == :drop_at(1)
  placement.confirm()
  expect placement.region.sites == Set<Site>.of([3]) and placement.next_action() is none
}

test "if a move's copy fails, its drop never comes" {
  var placement = moving_from_1_to_3()
  placement.give_up()
  expect placement.region.sites == Set<Site>.of([1]) and placement.next_action() is none
}

test "a site that can't take a copy doesn't hold up the others" {
  var placement = held_at([1])
  placement.report(3, 9, 0)
  placement.report(4, 2, 0)
  _ = placement.end_period()
  placement.give_up()
  expect placement.next_action() == :copy_to(4, 1)
}

test "a period that ends halfway through a move leaves the move alone" {
  var placement = moving_from_1_to_3()
  placement.confirm()
  placement.report(1, 0, 100)
  expect placement.end_period().is_empty()
  expect placement.next_action() == :drop_at(1) and placement.demand.total == 0
}

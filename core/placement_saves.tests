import ./cost { Kind }
import ./samples { five_sites }

fn restored(saved: SavedPlacement) -> Placement? { Placement.restore(five_sites(), 4, saved) }

test "a placement that's saved halfway through a move goes on from there" {
  var placement = moving_from_1_to_3()
  placement.confirm()
  placement.report(4, 2, 7)
  again = restored(placement.save()) else panic("it was refused")
  expect again.region.sites == Set<Site>.of([1, 3]) and again.next_action() == :drop_at(1)
  expect again.demand == placement.demand
}

test "saved copies have to be connected sites of the tree" {
  copies: List<Site> = each([], [5], [1, 5], [3, 4])
  expect restored(SavedPlacement { ..held_at([1]).save(), copies }) is none
}

test "saved reports have to be ones that could have been made" {
  limit = Int.max_value() / 4
  full = SavedPlacement {
    ..held_at([1]).save(),
    reads: Tally.of_pairs([(2, limit - 1)]),
    writes: Tally.of_pairs([(2, 1)]),
  }

  expect restored(full)?.demand.total == limit

  wrong = Tally.of_pairs(
    each(
      [(5, 1)],
      [(2, 0)],
      [(2, -1)],
      [(2, limit)],
      [(2, Int.max_value())],
      [(2, Int.max_value()), (3, 1)],
    )
  )
  expect restored(SavedPlacement { ..full, reads: wrong }) is none
  expect restored(SavedPlacement { ..full, writes: wrong }) is none
}

test "a saved size and rent have to be ones that could have been set" {
  // There are five sites, and the links cost 4 in all.
  (size, rent) = (Int.max_value() / 4, (Int.max_value() - 40) / 5)
  full = SavedPlacement { ..held_at([1]).save(), reads: Tally.of_pairs([(2, 10)]), size, rent }
  expect restored(full)?.terms == Terms { size, rent }

  expect restored(SavedPlacement { ..full, size: each(-1, size + 1) }) is none
  expect restored(SavedPlacement { ..full, rent: each(-1, rent + 1, Int.max_value()) }) is none
}

// Each credit is a kind, a site, an anchor and an amount.
fn can_have_credits(sites: [Site], saved: [(Kind, Site, Site, Int)]) -> Bool {
  credits = saved.map(((kind, site, anchor, amount)) => {
    Credit { change: Change { kind, site, anchor }, amount }
  })

  restored(SavedPlacement { ..held_at(sites).save(), credits }) is not none
}

test can_have_credits {
  [1], [(:expand, 3, 1, 5), (:move, 3, 1, 2), (:move, 0, 1, 1)] => true
  [0, 1], [(:contract, 0, 1, 5), (:contract, 1, 0, 5), (:expand, 3, 1, 5)] => true
  [1], [(:expand, 3, 1, each(0, -1))]                           => false
  [1], [(:expand, 3, 1, 5), (:expand, 3, 1, each(5, 6))]        => false
  [1], [(each(Kind.all), each(1, 2, 5), 1, 5)]                  => false
  [1], [(each(Kind.all), 1, 0, 5)]                              => false
  [0, 1], [(:move, 3, 1, 5)]                                    => false
  [0, 1, 3], [(:contract, 1, each(0, 3), 5)]                    => false
}

test "a saved pin has to be on a copy" {
  expect restored(SavedPlacement { ..held_at([0, 1]).save(), pins: [1, 0] }) is not none
  expect restored(SavedPlacement { ..held_at([0, 1]).save(), pins: [1, each(3, 5)] }) is none
}

// Whether a save with these copies and a pin at site 1 can have the change as a step. It has to go
// the same way for a credit.
fn can_be_saved_with_pin(sites: [Site], kind: Kind, site: Site, anchor: Site) -> Bool {
  change = Change { kind, site, anchor }
  saved = SavedPlacement { ..held_at(sites).save(), pins: [1] }
  as_step = restored(SavedPlacement { ..saved, pending: [change] })
  as_credit = restored(SavedPlacement { ..saved, credits: [Credit { change, amount: 5 }] })
  expect (as_step is none) == (as_credit is none)
  as_step is not none
}

test can_be_saved_with_pin {
  [1], :expand, 3, 1      => true
  [1], :move, 3, 1        => false
  [0, 1], :contract, 0, 1 => true
  [0, 1], :contract, 1, 0 => false
}

import ./tests/samples {
  about_to_move, confirm_all, four_cities, line, pair, planned, restarted, step, toward_b, wait,
  with_o,
}

test "an object starts on a connected, nonempty set of known sites" {
  var planner = four_cities()
  expect planner.add("o", []) fails :no_copies
  expect planner.add("o", ["lima", "paris"]) fails :not_connected
  expect planner.add("o", ["paris", "oslo"]) fails :unknown_site("oslo")
  expect planner.copies("o") fails :unknown_object("o")

  planner.add("o", ["tokyo", "miami", "paris"])
  expect planner.add("o", ["lima"]) fails :repeated_object("o")
  expect planner.copies("o") == ["miami", "paris", "tokyo"]
}

test "a removed object is forgotten" {
  var planner = with_o(four_cities(), ["lima"])
  planner.remove("o")
  expect planner.remove("o") fails :unknown_object("o")
  expect planner.report("o", "lima", reads: 1) fails :unknown_object("o")
}

test "objects are listed in order of name" {
  var planner = four_cities()
  expect planner.objects().is_empty()
  for name in ["video", "icon", "logo", "Map", ""] { planner.add(name, ["lima"]) }
  planner.remove("icon")
  expect planner.objects() == ["", "Map", "logo", "video"]
}

test "a report needs a known site, and counts that keep costs within an Int" {
  var planner = with_o(four_cities(), ["lima"])
  limit = Int.max_value() / 60
  expect planner.report("o", "oslo", reads: 1) fails :unknown_site("oslo")
  expect planner.report("o", "lima", reads: -1, writes: 2) fails :negative_count
  expect planner.report("o", "lima", reads: 2, writes: -1) fails :negative_count
  expect planner.report("o", "lima", Int.max_value(), Int.max_value()) fails :too_many_requests(_)

  planner.report("o", "lima", reads: limit - 1)
  planner.report("o", "tokyo", writes: 1)
  expect planner.report("o", "paris", each(0, 1), 1) fails Problem.too_many_requests(limit)
}

test "a move is one change, whose steps are confirmed in order" {
  var planner = with_o(four_cities(), ["paris"])
  (copying, dropping) = (step(1, :copy_to("tokyo", "paris")), step(1, :drop_at("paris")))
  move = Change { kind: :move, saving: 150, steps: [copying, dropping] }
  planner.report("o", "tokyo", writes: 5)
  expect planner.end_period().plans == [Plan { object: "o", changes: [move] }]

  expect planner.confirm(dropping) fails :not_next_step(_)
  expect planner.next_step("o") == copying and planner.copies("o") == ["paris"]
  planner.confirm(copying)

  // A repeated answer isn't taken for the drop's.
  expect planner.confirm(copying) fails :not_next_step(_)
  expect planner.give_up(copying) fails :not_next_step(_)
  expect planner.next_step("o") == dropping and planner.copies("o") == ["paris", "tokyo"]
  planner.confirm(dropping)
  expect planner.next_step("o") is none and planner.copies("o") == ["tokyo"]
}

test "a late answer to an earlier try doesn't confirm this one" {
  var planner = with_o(four_cities(), ["paris"])
  planner.report("o", "tokyo", writes: 5)
  first_try = planner.end_period().plans[0].changes[0].steps[0]
  planner.give_up(first_try)
  if each(true, false) {
    planner.remove("o")
    planner.add("o", ["paris"])
  }

  planner.report("o", "tokyo", writes: 5)
  _ = planner.end_period()
  expect planner.next_step("o") == step(2, first_try.action)
  expect planner.confirm(first_try) fails :not_next_step(_)
}

test "an object with steps left keeps them, and doesn't hold up the others" {
  var planner = with_o(four_cities(), ["paris"])
  planner.add("video", ["lima"])
  planner.report("o", "tokyo", writes: 5)
  copying = planner.end_period().plans[0].changes[0].steps[0]
  planner.report("o", "lima", reads: 99)
  planner.report("video", "tokyo", reads: 1)

  review = planner.end_period()
  expect review.unfinished == ["o"] and review.plans.map(plan => plan.object) == ["video"]
  planner.give_up(copying)

  // Lima's reads were in a period that's over.
  expect planner.end_period() == Review { plans: [], unfinished: ["video"] }
}

test "removing an object leaves the others' steps and reports alone" {
  var planner = four_cities()
  planner.add("icon", ["miami"])
  planner.add("o", ["paris"])
  planner.add("video", ["lima"])
  planner.report("o", "tokyo", writes: 5)
  copying = planner.end_period().plans[0].changes[0].steps[0]
  planner.report("video", "miami", reads: 3)

  planner.remove("icon")
  planner.confirm(copying)
  expect planner.next_step("o") == step(1, :drop_at("paris"))
  expect planner.end_period().plans
    is [Plan { object: "video", changes: [Change { saving: 30, .. }] }]
}

test "of two copies that tie, the one nearer to the first site listed goes" {
  (first, last, dropped) = each(("a", "d", "b"), ("d", "a", "c"))
  var planner = Planner.new(
    [first, "c", "b", last],
    [
      Link { a: "a", b: "b", cost: 1 },
      Link { a: "b", b: "c", cost: 1 },
      Link { a: "c", b: "d", cost: 1 },
    ],
  )
  planner.add("o", ["b", "c"])
  planner.report("o", "b", writes: 4)
  planner.report("o", "c", writes: 4)
  expect planner.end_period().plans[0].changes
    == [Change { kind: :contract, saving: 4, steps: [step(1, :drop_at(dropped))] }]
}

test "names are compared exactly, and a site that's named twice counts once" {
  var planner = with_o(four_cities(), ["lima", "lima"])
  expect planner.copies("o") == ["lima"]
  expect planner.copies(each("O", "o ", "")) fails :unknown_object(_)
  expect planner.report("o", each("Lima", "lima ", ""), reads: 1) fails :unknown_site(_)
}

test "a saving can be as large as an Int" {
  var planner = with_o(pair(), ["a"])
  if each(true, false) {
    planner.report("o", "b", reads: Int.max_value())
  } else {
    planner.report("o", "b", writes: Int.max_value())
  }

  expect planner.end_period().plans[0].changes[0].saving == Int.max_value()
}

test "a network of one site never has a plan" {
  var planner = Planner.new(["a"], [])
  planner.add("o", ["a"])
  planner.report("o", "a", reads: 5, writes: 5)
  expect planner.end_period().plans.is_empty()
}

test "an object can't be removed until its steps have been answered" {
  var planner = with_o(line(), ["a", "b"])
  dropping = step(1, :drop_at("a"))
  planner.report("o", "b", writes: 5)
  expect planner.end_period().plans[0].changes
    == [Change { kind: :contract, saving: 10, steps: [dropping] }]

  expect planner.remove("o") fails :has_steps_left("o")
  expect planner.copies("o") == ["a", "b"] and planner.next_step("o") == dropping

  if each(true, false) { planner.confirm(dropping) } else { planner.give_up(dropping) }
  planner.remove("o")
  expect planner.copies("o") fails :unknown_object("o")
}

test "a lone copy moves if that saves more than expanding" {
  var planner = with_o(line(), ["a"])
  planner.report("o", "b", reads: 1, writes: 1_000_000)
  expect planned(edit planner) == [(:move, :copy_to("b", "a"), 2_000_002)]
}

test "a lone copy expands on a tie, and one more write makes it move" {
  (writes, kind, saving) = each((4, Kind.expand, 2), (5, Kind.move, 4))
  var planner = with_o(line(), ["a"])
  planner.report("o", "a", reads: 4)
  planner.report("o", "b", reads: 1, writes: writes)
  expect planned(edit planner) == [(kind, :copy_to("b", "a"), saving)]
}

test "a move that saves less doesn't hold back any expansion" {
  var planner = with_o(line(), ["b"])
  planner.report("o", "a", reads: 10)
  planner.report("o", "c", reads: 11, writes: 2)
  expect planned(edit planner)
    == [(:expand, :copy_to("c", "b"), 33), (:expand, :copy_to("a", "b"), 16)]
}

test "of an idle pair with rent, the copy that isn't pinned goes" {
  var planner = with_o(line(), ["a", "b"], rent: 5), unpinned = copy planner
  expect planned(edit unpinned) == [(:contract, :drop_at("a"), 5)]

  planner.pin("o", "a")
  expect planned(edit planner) == [(:contract, :drop_at("b"), 5)]
  confirm_all(edit planner)
  expect planner.copies("o") == ["a"]
  wait(edit planner)
}

test "a pinned copy doesn't hold back the other of a busy pair, whose drop saves less" {
  var planner = with_o(line(), ["a", "b"])
  planner.pin("o", "a")
  planner.report("o", "a", writes: 1)
  planner.report("o", "b", writes: 9)
  expect planned(edit planner) == [(:contract, :drop_at("b"), 2)]
}

test "a pinned lone copy expands where it would have moved" {
  var planner = with_o(line(), ["a"])
  planner.report("o", "b", reads: 1, writes: 10)
  var unpinned = copy planner
  expect planned(edit unpinned) == [(:move, :copy_to("b", "a"), 22)]

  planner.pin("o", "a")
  expect planned(edit planner) == [(:expand, :copy_to("b", "a"), 2)]
}

test "a pin forgets a move's credit, which starts from 0 after unpinning" {
  var planner = with_o(line(), ["a"], size: 10)
  wait(edit planner, "b", reads: 4)
  expect planner.credits("o") == toward_b(8)

  planner.pin("o", "a")
  expect planner.credits("o") == toward_b(8)[..1]
  wait(edit planner, "b", reads: 4)
  expect planner.credits("o") == toward_b(16)[..1]

  planner.unpin("o", "a")
  planner.report("o", "b", reads: 4)
  expect planned(edit planner) == [(:expand, :copy_to("b", "a"), 8)]
  expect planner.credits("o") == [toward_b(20)[0], toward_b(8)[1]]
}

test "a pin forgets the credit for its own copy's drop, and no other's" {
  var planner = with_o(line(), ["a", "b"], size: 10, rent: 3)
  wait(edit planner)
  planner.pin("o", "a")
  expect planner.credits("o") == [Credit { kind: :contract, site: "b", neighbor: "a", amount: 3 }]

  wait(edit planner)
  planner.unpin("o", "a")
  wait(edit planner)
  expect planner.credits("o").map(each => (each.site, each.amount)) == [("a", 3), ("b", 9)]
}

test "only a confirmed copy can be pinned, and pins outlive a restart but not a removal" {
  var planner = with_o(line(), ["a", "b"], rent: 5)
  expect planner.pin("o", "c") fails :no_copy_at("c")
  expect planner.pin("o", "x") fails :unknown_site("x")
  expect planner.pin("p", "a") fails :unknown_object("p")
  expect planner.unpin("o", "x") fails :unknown_site("x")
  expect planner.unpin("p", "a") fails :unknown_object("p")
  expect planner.pins("p") fails :unknown_object("p")
  expect planner.pins("o").is_empty()

  for site in ["b", "a", "b"] { planner.pin("o", site) }
  planner.unpin("o", "c")
  expect planner.pins("o") == ["a", "b"]
  planner = restarted(planner)
  expect planner.pins("o") == ["a", "b"]
  wait(edit planner)

  planner.remove("o")
  planner.add("o", ["a", "b"])
  expect planner.pins("o").is_empty()
}

test "a copy that's still to be made can't be pinned" {
  expect about_to_move().pin("o", "b") fails :no_copy_at("b")
}

test "a pin takes a later drop out of the steps, and unpinning doesn't bring it back" {
  var planner = with_o(line(), ["a", "b", "c"])
  planner.report("o", "b", writes: 4)
  expect planned(edit planner) == [(:contract, :drop_at("c"), 12), (:contract, :drop_at("a"), 8)]

  planner.pin("o", "a")
  planner.unpin("o", "a")
  expect planner.next_step("o") == step(1, :drop_at("c"))
  planner.confirm(step(1, :drop_at("c")))
  expect planner.next_step("o") is none
  expect planner.confirm(step(1, :drop_at("a"))) fails :not_next_step(_)
  expect planner.copies("o") == ["a", "b"]
}

test "a pin takes out a move's drop, and leaves its copy" {
  var planner = with_o(line(), ["a"])
  planner.report("o", "b", writes: 10)
  expect planned(edit planner) == [(:move, :copy_to("b", "a"), 20)]

  planner.pin("o", "a")
  if each(true, false) { planner = restarted(planner) }
  expect planner.next_step("o") == step(1, :copy_to("b", "a"))
  planner.confirm(step(1, :copy_to("b", "a")))
  expect planner.next_step("o") is none and planner.copies("o") == ["a", "b"]
  wait(edit planner, "b", writes: 10)

  planner.unpin("o", "a")
  planner.report("o", "b", writes: 10)
  expect planned(edit planner) == [(:contract, :drop_at("a"), 20)]
}

test "a copy can't be pinned while its drop may be under way" {
  // The drop is a contraction, or the second step of a move.
  sites: List<Text> = each(["a", "b"], ["a"])
  var planner = with_o(line(), sites)
  planner.report("o", "b", writes: 5)
  _ = planner.end_period()
  if sites == ["a"] { planner.confirm(step(1, :copy_to("b", "a"))) }

  (dropping, before) = (step(1, :drop_at("a")), planner.save())
  expect planner.pin("o", "a") fails Problem.drop_is_next(dropping)
  expect planner.save() == before and planner.pins("o").is_empty()

  // Had the pin forgotten a drop that then happened, the next plan would drop the last copy.
  has_happened = each(true, false)
  if has_happened {
    planner.confirm(dropping)
    expect planner.pin("o", "a") fails :no_copy_at("a")
    planner.report("o", "a", writes: 5)
    expect planned(edit planner) == [(:move, :copy_to("a", "b"), 10)]
  } else {
    planner.give_up(dropping)
    planner.pin("o", "a")
    planner.report("o", "a", writes: 5)
    expect planned(edit planner) == [(:contract, :drop_at("b"), 10)]
  }
}

test "pinning the copy that stays leaves the other's drop alone" {
  var planner = about_to_move()
  planner.confirm(step(1, :copy_to("b", "a")))
  planner.pin("o", "b")
  expect planner.next_step("o") == step(1, :drop_at("a"))
}

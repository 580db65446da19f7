import ./tests/samples {
  about_to_move, confirm_all, four_cities, line, pair, planned, restarted, step, toward_b, wait,
  with_o,
}

test "an object starts on a connected, nonempty set of known sites" {
  var planner = four_cities()
  expect planner.add("o", []) fails :no_copies
  expect planner.add("o", ["lima", "paris"]) fails :not_connected
  expect planner.add("o", ["paris", "oslo"]) fails :unknown_site("oslo")
  expect planner.copies("o") fails :unknown_object("o")

  planner.add("o", ["tokyo", "miami", "paris"])
  expect planner.add("o", ["lima"]) fails :repeated_object("o")
  expect planner.copies("o") == ["miami", "paris", "tokyo"]
}

test "a removed object is forgotten" {
  var planner = with_o(four_cities(), ["lima"])
  planner.remove("o")
  expect planner.remove("o") fails :unknown_object("o")
  expect planner.report("o", "lima", reads: 1) fails :unknown_object("o")
}

test "objects are listed in order of name" {
  var planner = four_cities()
  expect planner.objects().is_empty()
  for name in ["video", "icon", "logo", "Map", ""] { planner.add(name, ["lima"]) }
  planner.remove("icon")
  expect planner.objects() == ["", "Map", "logo", "video"]
}

test "a report needs a known site, and counts that keep costs within an Int" {
  var planner = with_o(four_cities(), ["lima"])
  limit = Int.max_value() / 60
  expect planner.report("o", "oslo", reads: 1) fails :unknown_site("oslo")
  expect planner.report("o", "lima", reads: -1, writes: 2) fails :negative_count
  expect planner.report("o", "lima", reads: 2, writes: -1) fails :negative_count
  expect planner.report("o", "lima", Int.max_value(), Int.max_value()) fails :too_many_requests(_)

  planner.report("o", "lima", reads: limit - 1)
  planner.report("o", "tokyo", writes: 1)
  expect planner.report("o", "paris", each(0, 1), 1) fails Problem.too_many_requests(limit)
}

test "a move is one change, whose steps are confirmed in order" {
  var planner = with_o(four_cities(), ["paris"])
  (copying, dropping) = (step(1, :copy_to("tokyo", "paris")), step(1, :drop_at("paris")))
  move = Change { kind: :move, saving: 150, steps: [copying, dropping] }
  planner.report("o", "tokyo", writes: 5)
  expect planner.end_period().plans == [Plan { object: "o", changes: [move] }]

  expect planner.confirm(dropping) fails :not_next_step(_)
  expect planner.next_step("o") == copying and planner.copies("o") == ["paris"]
  planner.confirm(copying)

  // A repeated answer isn't taken for the drop's.
  expect planner.confirm(copying) fails :not_next_step(_)
  expect planner.give_up(copying) fails :not_next_step(_)
  expect planner.next_step("o") == dropping and planner.copies("o") == ["paris", "tokyo"]
  planner.confirm(dropping)
  expect planner.next_step("o") is none and planner.copies("o") == ["tokyo"]
}

test "a late answer to an earlier try doesn't confirm this one" {
  var planner = with_o(four_cities(), ["paris"])
  planner.report("o", "tokyo", writes: 5)
  first_try = planner.end_period().plans[0].changes[0].steps[0]
  planner.give_up(first_try)
  if each(true, false) {
    planner.remove("o")
    planner.add("o", ["paris"])
  }

  planner.report("o", "tokyo", writes: 5)
  _ = planner.end_period()
  expect planner.next_step("o") == step(2, first_try.action)
  expect planner.confirm(first_try) fails :not_next_step(_)
}

test "an object with steps left keeps them, and doesn't hold up the others" {
  var planner = with_o(four_cities(), ["paris"])
  planner.add("video", ["lima"])
  planner.report("o", "tokyo", writes: 5)
  copying = planner.end_period().plans[0].changes[0].steps[0]
  planner.report("o", "lima", reads: 99)
  planner.report("video", "tokyo", reads: 1)

  review = planner.end_period()
  expect review.unfinished == ["o"] and review.plans.map(plan => plan.object) == ["video"]
  planner.give_up(copying)

  // Lima's reads were in a period that's over.
  expect planner.end_period() == Review { plans: [], unfinished: ["video"] }
}

test "removing an object leaves the others' steps and reports alone" {
  var planner = four_cities()
  planner.add("icon", ["miami"])
  planner.add("o", ["paris"])
  planner.add("video", ["lima"])
  planner.report("o", "tokyo", writes: 5)
  copying = planner.end_period().plans[0].changes[0].steps[0]
  planner.report("video", "miami", reads: 3)

  planner.remove("icon")
  planner.confirm(copying)
  expect planner.next_step("o") == step(1, :drop_at("paris"))
  expect planner.end_period().plans
    is [Plan { object: "video", changes: [Change { saving: 30, .. }] }]
}

test "of two copies that tie, the one nearer to the first site listed goes" {
  (first, last, dropped) = each(("a", "d", "b"), ("d", "a", "c"))
  var planner = Planner.new(
    [first, "c", "b", last],
    [
      Link { a: "a", b: "b", cost: 1 },
      Link { a: "b", b: "c", cost: 1 },
      Link { a: "c", b: "d", cost: 1 },
    ],
  )
  planner.add("o", ["b", "c"])
  planner.report("o", "b", writes: 4)
  planner.report("o", "c", writes: 4)
  expect planner.end_period().plans[0].changes
    == [Change { kind: :contract, saving: 4, steps: [step(1, :drop_at(dropped))] }]
}

test "names are compared exactly, and a site that's named twice counts once" {
  var planner = with_o(four_cities(), ["lima", "lima"])
  expect planner.copies("o") == ["lima"]
  expect planner.copies(each("O", "o ", "")) fails :unknown_object(_)
  expect planner.report("o", each("Lima", "lima ", ""), reads: 1) fails :unknown_site(_)
}

test "a saving can be as large as an Int" {
  var planner = with_o(pair(), ["a"])
  if each(true, false) {
    planner.report("o", "b", reads: Int.max_value())
  } else {
    planner.report("o", "b", writes: Int.max_value())
  }

  expect planner.end_period().plans[0].changes[0].saving == Int.max_value()
}

test "a network of one site never has a plan" {
  var planner = Planner.new(["a"], [])
  planner.add("o", ["a"])
  planner.report("o", "a", reads: 5, writes: 5)
  expect planner.end_period().plans.is_empty()
}

test "an object can't be removed until its steps have been answered" {
  var planner = with_o(line(), ["a", "b"])
  dropping = step(1, :drop_at("a"))
  planner.report("o", "b", writes: 5)
  expect planner.end_period().plans[0].changes
    == [Change { kind: :contract, saving: 10, steps: [dropping] }]

  expect planner.remove("o") fails :has_steps_left("o")
  expect planner.copies("o") == ["a", "b"] and planner.next_step("o") == dropping

  if each(true, false) { planner.confirm(dropping) } else { planner.give_up(dropping) }
  planner.remove("o")
  expect planner.copies("o") fails :unknown_object("o")
}

test "a lone copy moves if that saves more than expanding" {
  var planner = with_o(line(), ["a"])
  planner.report("o", "b", reads: 1, writes: 1_000_000)
  expect planned(edit planner) == [(:move, :copy_to("b", "a"), 2_000_002)]
}

test "a lone copy expands on a tie, and one more write makes it move" {
  (writes, kind, saving) = each((4, Kind.expand, 2), (5, Kind.move, 4))
  var planner = with_o(line(), ["a"])
  planner.report("o", "a", reads: 4)
  planner.report("o", "b", reads: 1, writes: writes)
  expect planned(edit planner) == [(kind, :copy_to("b", "a"), saving)]
}

test "a move that saves less doesn't hold back any expansion" {
  var planner = with_o(line(), ["b"])
  planner.report("o", "a", reads: 10)
  planner.report("o", "c", reads: 11, writes: 2)
  expect planned(edit planner)
    == [(:expand, :copy_to("c", "b"), 33), (:expand, :copy_to("a", "b"), 16)]
}

test "a size and a rent are 0 until they're set, and outlive a restart but not a removal" {
  var planner = restarted(with_o(line(), ["a"], size: 7, rent: 9))
  expect planner.size("o") == 7 and planner.rent("o") == 9

  planner.remove("o")
  expect planner.size("o") fails :unknown_object("o")
  expect planner.rent("o") fails :unknown_object("o")
  expect planner.set_size("o", 1) fails :unknown_object("o")
  expect planner.set_rent("o", 1) fails :unknown_object("o")

  planner.add("o", ["a"])
  expect planner.size("o") == 0 and planner.rent("o") == 0
}

test "a size, a rent and a report are refused if a cost could pass the largest Int" {
  var planner = with_o(line(), ["a"])
  limit = 1_844_674_407_370_955_161
  expect planner.request_limit() == limit
  planner.set_size("o", limit)

  before = planner.save()
  expect planner.set_size("o", limit + 1) fails Problem.size_too_large(limit)
  expect planner.set_size("o", -1) fails :negative_size
  expect planner.set_rent("o", -1) fails :negative_rent
  expect planner.save() == before and planner.size("o") == limit

  planner.set_rent("o", 1)
  expect planner.report("o", "b", reads: limit) fails Problem.too_many_requests(limit - 1)
  planner.report("o", "b", reads: limit - 1)
  planner.set_rent("o", 2)
  expect planner.set_rent("o", each(3, Int.max_value())) fails :rent_too_large(2)
  expect planner.rent("o") == 2 and planner.request_limit() == limit
}

test "with no links, the largest rent leaves room for every request" {
  var planner = Planner.new(["a"], [])
  planner.add("o", ["a"])
  planner.set_size("o", Int.max_value())
  planner.set_rent("o", Int.max_value())
  planner.report("o", "a", reads: Int.max_value())
  expect planner.report("o", "a", writes: 1) fails :too_many_requests(_)
  planner = restarted(planner)
  expect planner.end_period().plans.is_empty()
}

test "an idle object with rent drops the copies at its ends, and keeps its last" {
  var planner = with_o(line(), ["a", "b", "c"], rent: 3)
  expect planned(edit planner) == [(:contract, :drop_at("a"), 3), (:contract, :drop_at("c"), 3)]

  planner = with_o(line(), ["b", "c"], rent: 3)
  expect planned(edit planner) == [(:contract, :drop_at("b"), 3)]
  confirm_all(edit planner)
  expect planner.end_period().plans.is_empty() and planner.copies("o") == ["c"]
}

test "a copy isn't dropped in a plan that expands from it" {
  var planner = with_o(line(), ["a", "b"], rent: 5)
  planner.report("o", "a", reads: 3)
  planner.report("o", "c", reads: 2)
  expect planned(edit planner) == [(:expand, :copy_to("c", "b"), 1)]
}

test "the other of a pair goes instead, though dropping it saves less" {
  var planner = with_o(line(), ["a", "b"], rent: 20)
  planner.report("o", "a", reads: 9)
  planner.report("o", "c", reads: 7)
  expect planned(edit planner) == [(:expand, :copy_to("c", "b"), 1), (:contract, :drop_at("a"), 2)]
}

test "a lone copy with rent moves only if that saves more than all of its expansions together" {
  rent = each(9, 10, 11)
  var planner = with_o(line(), ["b"], rent: 99)
  planner.report("o", "a", reads: 10)
  planner.report("o", "c", reads: 4)
  planner.set_rent("o", rent)
  match rent {
    9 => expect planned(edit planner)
      == [(:expand, :copy_to("a", "b"), 11), (:expand, :copy_to("c", "b"), 3)]
    10 => expect planned(edit planner)
      == [(:expand, :copy_to("a", "b"), 10), (:expand, :copy_to("c", "b"), 2)]
    else => expect planned(edit planner) == [(:move, :copy_to("a", "b"), 12)]
  }
}

test "a change waits until its savings add up to its price" {
  var planner = with_o(line(), ["a"], size: 10)
  for credit in [8, 16] {
    wait(edit planner, "b", reads: 4)
    expect planner.credits("o") == toward_b(credit)
  }

  planner.report("o", "b", reads: 4)
  expect planned(edit planner) == [(:expand, :copy_to("b", "a"), 8)]
  confirm_all(edit planner)
  expect planner.credits("o").is_empty()
  expect planner.credits("p") fails :unknown_object("p")
}

test "a loss wears credit away, but not below 0" {
  var planner = with_o(line(), ["a"], size: 10)
  wait(edit planner, "b", reads: 4)
  wait(edit planner, "a", writes: 3)
  expect planner.credits("o") == toward_b(2)
  wait(edit planner, "a", writes: 50)
  expect planner.credits("o").is_empty()
  planner.report("o", "b", reads: 10)
  expect planned(edit planner) == [(:expand, :copy_to("b", "a"), 20)]
}

test "credit outlasts an unfinished period and a step that's given up" {
  var planner = with_o(line(), ["a"], size: 10)
  planner.report("o", "b", reads: 11)
  expect planned(edit planner) == [(:expand, :copy_to("b", "a"), 22)]
  expect planner.credits("o") == toward_b(20)

  planner.report("o", "a", writes: 50)
  expect planner.end_period() == Review { plans: [], unfinished: ["o"] }
  expect planner.credits("o") == toward_b(20)

  planner.give_up(step(1, :copy_to("b", "a")))
  wait(edit planner)
  planner.report("o", "b", reads: 1)
  expect planned(edit planner) == [(:expand, :copy_to("b", "a"), 2)]
}

test "an idle object's copies go once their rent has reached their price" {
  var planner = with_o(line(), ["a", "b", "c"], size: 2, rent: 3)
  wait(edit planner)
  expect planner.credits("o")
    == ["a", "c"].map(site => Credit { kind: :contract, site, neighbor: "b", amount: 3 })
  expect planned(edit planner) == [(:contract, :drop_at("a"), 3), (:contract, :drop_at("c"), 3)]
  confirm_all(edit planner)
  for _ in 0..5 { wait(edit planner) }
  expect planner.copies("o") == ["b"]
}

test "a move's drop doesn't wait for credit" {
  var planner = with_o(line(), ["a"], size: 10)
  planner.report("o", "b", writes: 10)
  expect planned(edit planner) == [(:move, :copy_to("b", "a"), 20)]
  planner.confirm(step(1, :copy_to("b", "a")))
  expect planner.credits("o").is_empty() and planner.next_step("o") == step(1, :drop_at("a"))
}

test "a period with no requests takes rent from an expansion's credit, and none from a move's" {
  var planner = with_o(line(), ["a"], size: 10)
  wait(edit planner, "b", reads: 4)
  planner.set_rent("o", 5)
  wait(edit planner)
  expect planner.credits("o").map(each => each.amount) == [3, 8]
  wait(edit planner)
  expect planner.credits("o") == toward_b(8)[1..]
}

test "a period with no requests lowers a credit to the price at its end" {
  (size, credit) = each((0, 0), (3, 6), (4, 8), (99, 8))
  var planner = with_o(line(), ["a"], size: 10)
  wait(edit planner, "b", reads: 4)
  planner.set_size("o", 1)
  planner.set_size("o", size)
  wait(edit planner)
  expect planner.credits("o") == toward_b(credit).filter(each => each.amount > 0)
}

test "a credit and a saving may together pass the largest Int" {
  var planner = with_o(pair(), ["a"], size: Int.max_value())
  wait(edit planner, "b", reads: Int.max_value() - 1)
  planner.report("o", "b", reads: Int.max_value())
  expect planned(edit planner) == [(:expand, :copy_to("b", "a"), Int.max_value())]
  expect planner.credits("o") == toward_b(Int.max_value())
}

test "credit outlives a restart and a new size, but not a removal" {
  var planner = with_o(line(), ["a"], size: 10)
  for _ in 0..2 { wait(edit planner, "b", reads: 4) }
  planner = restarted(planner)
  expect planner.size("o") == 10 and planner.credits("o") == toward_b(16)
  planner.set_size("o", 5)
  expect planner.credits("o") == toward_b(16)

  planner.report("o", "b", reads: 1)
  expect planned(edit planner) == [(:expand, :copy_to("b", "a"), 2)]
  expect planner.credits("o") == toward_b(10)

  planner.give_up(step(3, :copy_to("b", "a")))
  planner.remove("o")
  planner.add("p", ["c"])
  planner.add("o", ["a"])
  expect planner.objects() == ["o", "p"]
  expect planner.size("o") == 0 and planner.rent("o") == 0 and planner.credits("o").is_empty()
}

test "a size that was lowered before a restart still lowers an idle object's credit" {
  var planner = with_o(line(), ["a"], size: 10)
  wait(edit planner, "b", reads: 4)
  planner.set_size("o", 3)
  planner = restarted(planner)
  wait(edit planner)
  expect planner.credits("o") == toward_b(6)
}

test "with rent, the copies may stop short of the best region" {
  // Copies at b and c together would save 20, for 18 in rent. One at b alone saves 8, for 9.
  var planner = with_o(line(), ["a"], rent: 9)
  planner.report("o", "a", reads: 10)
  wait(edit planner, "c", reads: 4)
}

// Does what README.md says under "Putting an object right", but for the saves and the data.
fn Planner.put_right(edit self, sites: [Text]) {
  (size, rent, pins) = (@size("o"), @rent("o"), @pins("o"))
  @remove("o")
  @add("o", sites)
  @set_size("o", size)
  @set_rent("o", rent)
  for site in pins { @pin("o", site) }
}

// Ends 100 periods with these reads at each of the sites, and expects no plan or credit.
fn Planner.expect_to_stay(edit self, readers: [Text], reads: Int) {
  for _ in 0..100 {
    for site in readers { @report("o", site, reads) }
    expect @end_period().plans.is_empty() and @credits("o").is_empty()
  }
}

test "with rent, useless copies may stay for good, and so does a lone copy in their place" {
  sites = List.filled_by(100, site => "{site}")
  links = List.filled_by(99, at => {
    Link { a: sites[at], b: sites[at + 1], cost: if at == 0 or at == 98 { 1000 } else { 1 } }
  })

  var planner = Planner.new(sites, links)
  planner.add("o", sites)
  planner.set_rent("o", 500)
  planner.expect_to_stay(["0", "99"], reads: 1)

  planner.put_right(["50"])
  planner.expect_to_stay(["0", "99"], reads: 1)
}

test "with rent, a pin may keep the copies from their readers, until they're put there" {
  links = [Link { a: "a", b: "b", cost: 1 }, Link { a: "b", b: "c", cost: 1000 }]
  var planner = Planner.new(["a", "b", "c"], links)
  planner.add("o", ["a"])
  planner.set_rent("o", 20)
  planner.pin("o", "a")
  planner.expect_to_stay(["c"], reads: 10)

  if each(true, false) {
    planner.put_right(["a", "b", "c"])
    planner.expect_to_stay(["c"], reads: 10)
    expect planner.pins("o") == ["a"] and planner.rent("o") == 20
  } else {
    planner.unpin("o", "a")
    planner.report("o", "c", reads: 10)
    expect planned(edit planner) == [(:move, :copy_to("b", "a"), 10)]
  }
}

test "of an idle pair with rent, the copy that isn't pinned goes" {
  var planner = with_o(line(), ["a", "b"], rent: 5), unpinned = copy planner
  expect planned(edit unpinned) == [(:contract, :drop_at("a"), 5)]

  planner.pin("o", "a")
  expect planned(edit planner) == [(:contract, :drop_at("b"), 5)]
  confirm_all(edit planner)
  expect planner.copies("o") == ["a"]
  wait(edit planner)
}

test "a pinned copy doesn't hold back the other of a busy pair, whose drop saves less" {
  var planner = with_o(line(), ["a", "b"])
  planner.pin("o", "a")
  planner.report("o", "a", writes: 1)
  planner.report("o", "b", writes: 9)
  expect planned(edit planner) == [(:contract, :drop_at("b"), 2)]
}

test "a pinned lone copy expands where it would have moved" {
  var planner = with_o(line(), ["a"])
  planner.report("o", "b", reads: 1, writes: 10)
  var unpinned = copy planner
  expect planned(edit unpinned) == [(:move, :copy_to("b", "a"), 22)]

  planner.pin("o", "a")
  expect planned(edit planner) == [(:expand, :copy_to("b", "a"), 2)]
}

test "a pin forgets a move's credit, which starts from 0 after unpinning" {
  var planner = with_o(line(), ["a"], size: 10)
  wait(edit planner, "b", reads: 4)
  expect planner.credits("o") == toward_b(8)

  planner.pin("o", "a")
  expect planner.credits("o") == toward_b(8)[..1]
  wait(edit planner, "b", reads: 4)
  expect planner.credits("o") == toward_b(16)[..1]

  planner.unpin("o", "a")
  planner.report("o", "b", reads: 4)
  expect planned(edit planner) == [(:expand, :copy_to("b", "a"), 8)]
  expect planner.credits("o") == [toward_b(20)[0], toward_b(8)[1]]
}

test "a pin forgets the credit for its own copy's drop, and no other's" {
  var planner = with_o(line(), ["a", "b"], size: 10, rent: 3)
  wait(edit planner)
  planner.pin("o", "a")
  expect planner.credits("o") == [Credit { kind: :contract, site: "b", neighbor: "a", amount: 3 }]

  wait(edit planner)
  planner.unpin("o", "a")
  wait(edit planner)
  expect planner.credits("o").map(each => (each.site, each.amount)) == [("a", 3), ("b", 9)]
}

test "only a confirmed copy can be pinned, and pins outlive a restart but not a removal" {
  var planner = with_o(line(), ["a", "b"], rent: 5)
  expect planner.pin("o", "c") fails :no_copy_at("c")
  expect planner.pin("o", "x") fails :unknown_site("x")
  expect planner.pin("p", "a") fails :unknown_object("p")
  expect planner.unpin("o", "x") fails :unknown_site("x")
  expect planner.unpin("p", "a") fails :unknown_object("p")
  expect planner.pins("p") fails :unknown_object("p")
  expect planner.pins("o").is_empty()

  for site in ["b", "a", "b"] { planner.pin("o", site) }
  planner.unpin("o", "c")
  expect planner.pins("o") == ["a", "b"]
  planner = restarted(planner)
  expect planner.pins("o") == ["a", "b"]
  wait(edit planner)

  planner.remove("o")
  planner.add("o", ["a", "b"])
  expect planner.pins("o").is_empty()
}

test "a copy that's still to be made can't be pinned" {
  expect about_to_move().pin("o", "b") fails :no_copy_at("b")
}

test "a pin takes a later drop out of the steps, and unpinning doesn't bring it back" {
  var planner = with_o(line(), ["a", "b", "c"])
  planner.report("o", "b", writes: 4)
  expect planned(edit planner) == [(:contract, :drop_at("c"), 12), (:contract, :drop_at("a"), 8)]

  planner.pin("o", "a")
  planner.unpin("o", "a")
  expect planner.next_step("o") == step(1, :drop_at("c"))
  planner.confirm(step(1, :drop_at("c")))
  expect planner.next_step("o") is none
  expect planner.confirm(step(1, :drop_at("a"))) fails :not_next_step(_)
  expect planner.copies("o") == ["a", "b"]
}

test "a pin takes out a move's drop, and leaves its copy" {
  var planner = with_o(line(), ["a"])
  planner.report("o", "b", writes: 10)
  expect planned(edit planner) == [(:move, :copy_to("b", "a"), 20)]

  planner.pin("o", "a")
  if each(true, false) { planner = restarted(planner) }
  expect planner.next_step("o") == step(1, :copy_to("b", "a"))
  planner.confirm(step(1, :copy_to("b", "a")))
  expect planner.next_step("o") is none and planner.copies("o") == ["a", "b"]
  wait(edit planner, "b", writes: 10)

  planner.unpin("o", "a")
  planner.report("o", "b", writes: 10)
  expect planned(edit planner) == [(:contract, :drop_at("a"), 20)]
}

test "a copy can't be pinned while its drop may be under way" {
  // The drop is a contraction, or the second step of a move.
  sites: List<Text> = each(["a", "b"], ["a"])
  var planner = with_o(line(), sites)
  planner.report("o", "b", writes: 5)
  _ = planner.end_period()
  if sites == ["a"] { planner.confirm(step(1, :copy_to("b", "a"))) }

  (dropping, before) = (step(1, :drop_at("a")), planner.save())
  expect planner.pin("o", "a") fails Problem.drop_is_next(dropping)
  expect planner.save() == before and planner.pins("o").is_empty()

  // Had the pin forgotten a drop that then happened, the next plan would drop the last copy.
  has_happened = each(true, false)
  if has_happened {
    planner.confirm(dropping)
    expect planner.pin("o", "a") fails :no_copy_at("a")
    planner.report("o", "a", writes: 5)
    expect planned(edit planner) == [(:move, :copy_to("a", "b"), 10)]
  } else {
    planner.give_up(dropping)
    planner.pin("o", "a")
    planner.report("o", "a", writes: 5)
    expect planned(edit planner) == [(:contract, :drop_at("b"), 10)]
  }
}

test "pinning the copy that stays leaves the other's drop alone" {
  var planner = about_to_move()
  planner.confirm(step(1, :copy_to("b", "a")))
  planner.pin("o", "b")
  expect planner.next_step("o") == step(1, :drop_at("a"))
}

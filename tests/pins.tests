// Which copies can be pinned, and what a pin does to the plans, the credits and the steps.

import copies { Credit, Problem }
import ./samples {
  about_to_move, confirm_all, line, planned, restarted, step, toward_b, wait, with_o,
}

test "only a confirmed copy can be pinned, and pins outlive a restart but not a removal" {
  var planner = with_o(line(), ["a", "b"], rent: 5)
  expect planner.pin("o", "c") fails :no_copy_at("c")
  expect planner.pin("o", "x") fails :unknown_site("x")
  expect planner.pin("p", "a") fails :unknown_object("p")
  expect planner.unpin("o", "x") fails :unknown_site("x")
  expect planner.unpin("p", "a") fails :unknown_object("p")
  expect planner.pins("p") fails :unknown_object("p")
  expect planner.pins("o").is_empty()

  for site in ["b", "a", "b"] { planner.pin("o", site) }
  planner.unpin("o", "c")
  expect planner.pins("o") == ["a", "b"]
  planner = restarted(planner)
  expect planner.pins("o") == ["a", "b"]
  wait(edit planner)

  planner.remove("o")
  planner.add("o", ["a", "b"])
  expect planner.pins("o").is_empty()
}

test "a copy that's still to be made can't be pinned" {
  expect about_to_move().pin("o", "b") fails :no_copy_at("b")
}

test "a copy can't be pinned while its drop may be under way" {
  // The drop is a contraction, or the second step of a move.
  sites: List<Text> = each(["a", "b"], ["a"])
  var planner = with_o(line(), sites)
  planner.report("o", "b", writes: 5)
  _ = planner.end_period()
  if sites == ["a"] { planner.confirm(step(1, :copy_to("b", "a"))) }

  (dropping, before) = (step(1, :drop_at("a")), planner.save())
  expect planner.pin("o", "a") fails Problem.drop_is_next(dropping)
  expect planner.save() == before and planner.pins("o").is_empty()

  // Had the pin forgotten a drop that then happened, the next plan would drop the last copy.
  has_happened = each(true, false)
  if has_happened {
    planner.confirm(dropping)
    expect planner.pin("o", "a") fails :no_copy_at("a")
    planner.report("o", "a", writes: 5)
    expect planned(edit planner) == [(:move, :copy_to("a", "b"), 10)]
  } else {
    planner.give_up(dropping)
    planner.pin("o", "a")
    planner.report("o", "a", writes: 5)
    expect planned(edit planner) == [(:contract, :drop_at("b"), 10)]
  }
}

test "of an idle pair with rent, the copy that isn't pinned goes" {
  var planner = with_o(line(), ["a", "b"], rent: 5), unpinned = copy planner
  expect planned(edit unpinned) == [(:contract, :drop_at("a"), 5)]

  planner.pin("o", "a")
  expect planned(edit planner) == [(:contract, :drop_at("b"), 5)]
  confirm_all(edit planner)
  expect planner.copies("o") == ["a"]
  wait(edit planner)
}

test "a pinned copy doesn't hold back the other of a pair, whose drop saves less" {
  var planner = with_o(line(), ["a", "b"])
  planner.pin("o", "a")
  planner.report("o", "a", writes: 1)
  planner.report("o", "b", writes: 9)
  expect planned(edit planner) == [(:contract, :drop_at("b"), 2)]
}

test "a pinned lone copy expands where it would have moved" {
  var planner = with_o(line(), ["a"])
  planner.report("o", "b", reads: 1, writes: 10)
  var unpinned = copy planner
  expect planned(edit unpinned) == [(:move, :copy_to("b", "a"), 22)]

  planner.pin("o", "a")
  expect planned(edit planner) == [(:expand, :copy_to("b", "a"), 2)]
}

test "a pin forgets a move's credit, which starts from 0 after unpinning" {
  var planner = with_o(line(), ["a"], size: 10)
  wait(edit planner, "b", reads: 4)
  expect planner.credits("o") == toward_b(8)

  planner.pin("o", "a")
  expect planner.credits("o") == toward_b(8)[..1]
  wait(edit planner, "b", reads: 4)
  expect planner.credits("o") == toward_b(16)[..1]

  planner.unpin("o", "a")
  planner.report("o", "b", reads: 4)
  expect planned(edit planner) == [(:expand, :copy_to("b", "a"), 8)]
  expect planner.credits("o") == [toward_b(20)[0], toward_b(8)[1]]
}

test "a pin forgets the credit for its own copy's drop, and no other's" {
  var planner = with_o(line(), ["a", "b"], size: 10, rent: 3)
  wait(edit planner)
  planner.pin("o", "a")
  expect planner.credits("o") == [Credit { kind: :contract, site: "b", neighbor: "a", amount: 3 }]

  wait(edit planner)
  planner.unpin("o", "a")
  wait(edit planner)
  expect planner.credits("o").map(each => (each.site, each.amount)) == [("a", 3), ("b", 9)]
}

test "a pin takes a later drop out of the steps, and unpinning doesn't bring it back" {
  var planner = with_o(line(), ["a", "b", "c"])
  planner.report("o", "b", writes: 4)
  expect planned(edit planner) == [(:contract, :drop_at("c"), 12), (:contract, :drop_at("a"), 8)]

  planner.pin("o", "a")
  planner.unpin("o", "a")
  expect planner.next_step("o") == step(1, :drop_at("c"))
  planner.confirm(step(1, :drop_at("c")))
  expect planner.next_step("o") is none
  expect planner.confirm(step(1, :drop_at("a"))) fails :not_next_step(_)
  expect planner.copies("o") == ["a", "b"]
}

test "a pin takes out a move's drop, and leaves its copy" {
  var planner = with_o(line(), ["a"])
  planner.report("o", "b", writes: 10)
  expect planned(edit planner) == [(:move, :copy_to("b", "a"), 20)]

  planner.pin("o", "a")
  if each(true, false) { planner = restarted(planner) }
  expect planner.next_step("o") == step(1, :copy_to("b", "a"))
  planner.confirm(step(1, :copy_to("b", "a")))
  expect planner.next_step("o") is none and planner.copies("o") == ["a", "b"]
  wait(edit planner, "b", writes: 10)

  planner.unpin("o", "a")
  planner.report("o", "b", writes: 10)
  expect planned(edit planner) == [(:contract, :drop_at("a"), 20)]
}

test "pinning the copy that stays leaves the other's drop alone" {
  var planner = about_to_move()
  planner.confirm(step(1, :copy_to("b", "a")))
  planner.pin("o", "b")
  expect planner.next_step("o") == step(1, :drop_at("a"))
}

// How a change earns its price, and when its credit is kept, lowered or lost.

import copies { Credit, Kind, Review }
import ./samples { confirm_all, line, pair, planned, restarted, star, step, toward_b, wait, with_o }

test "a change waits until its savings add up to its price" {
  var planner = with_o(line(), ["a"], size: 10)
  for credit in [8, 16] {
    wait(edit planner, "b", reads: 4)
    expect planner.credits("o") == toward_b(credit)
  }

  planner.report("o", "b", reads: 4)
  expect planned(edit planner) == [(:expand, :copy_to("b", "a"), 8)]
  confirm_all(edit planner)
  expect planner.credits("o").is_empty()
  expect planner.credits("p") fails :unknown_object("p")
}

test "a loss wears credit away, but not below 0" {
  var planner = with_o(line(), ["a"], size: 10)
  wait(edit planner, "b", reads: 4)
  wait(edit planner, "a", writes: 3)
  expect planner.credits("o") == toward_b(2)
  wait(edit planner, "a", writes: 50)
  expect planner.credits("o").is_empty()
  planner.report("o", "b", reads: 10)
  expect planned(edit planner) == [(:expand, :copy_to("b", "a"), 20)]
}

fn from_hub(kind: Kind, site: Str, amount: Int) -> Credit {
  Credit { kind, site, neighbor: "hub", amount }
}

test "at a hub, a change with credit is priced even if its side has no requests" {
  var planner = with_o(star(), ["hub"], size: 10, rent: 1)
  wait(edit planner, "1", reads: 4)
  expect planner.credits("o") == [from_hub(:expand, "1", 3), from_hub(:move, "1", 4)]

  wait(edit planner, "2", reads: 2)
  expect planner.credits("o") == [
    from_hub(:expand, "1", 2),
    from_hub(:expand, "2", 1),
    from_hub(:move, "1", 2),
    from_hub(:move, "2", 2),
  ]
}

test "credit outlasts an unfinished period and a step that's given up" {
  var planner = with_o(line(), ["a"], size: 10)
  planner.report("o", "b", reads: 11)
  expect planned(edit planner) == [(:expand, :copy_to("b", "a"), 22)]
  expect planner.credits("o") == toward_b(20)

  planner.report("o", "a", writes: 50)
  expect planner.end_period() == Review { plans: [], unfinished: ["o"] }
  expect planner.credits("o") == toward_b(20)

  planner.give_up(step(1, :copy_to("b", "a")))
  wait(edit planner)
  planner.report("o", "b", reads: 1)
  expect planned(edit planner) == [(:expand, :copy_to("b", "a"), 2)]
}

test "an idle object's copies go once their rent has reached their price" {
  var planner = with_o(line(), ["a", "b", "c"], size: 2, rent: 3)
  wait(edit planner)
  expect planner.credits("o")
    == ["a", "c"].map(site => Credit { kind: :contract, site, neighbor: "b", amount: 3 })
  expect planned(edit planner) == [(:contract, :drop_at("a"), 3), (:contract, :drop_at("c"), 3)]
  confirm_all(edit planner)
  for _ in 0..5 { wait(edit planner) }
  expect planner.copies("o") == ["b"]
}

test "a move's drop doesn't wait for credit" {
  var planner = with_o(line(), ["a"], size: 10)
  planner.report("o", "b", writes: 10)
  expect planned(edit planner) == [(:move, :copy_to("b", "a"), 20)]
  planner.confirm(step(1, :copy_to("b", "a")))
  expect planner.credits("o").is_empty() and planner.next_step("o") == step(1, :drop_at("a"))
}

test "a period with no requests takes rent from an expansion's credit, and none from a move's" {
  var planner = with_o(line(), ["a"], size: 10)
  wait(edit planner, "b", reads: 4)
  planner.set_rent("o", 5)
  wait(edit planner)
  expect planner.credits("o").map(each => each.amount) == [3, 8]
  wait(edit planner)
  expect planner.credits("o") == toward_b(8)[1..]
}

test "a period with no requests lowers a credit to the price at its end" {
  (size, credit) = each((0, 0), (3, 6), (4, 8), (99, 8))
  var planner = with_o(line(), ["a"], size: 10)
  wait(edit planner, "b", reads: 4)
  planner.set_size("o", 1)
  planner.set_size("o", size)
  wait(edit planner)
  expect planner.credits("o") == toward_b(credit).filter(each => each.amount > 0)
}

test "a size that's lowered while steps are left lowers the credit in the next priced period" {
  var planner = with_o(line(), ["a"], size: 10)
  planner.report("o", "b", reads: 11)
  expect planned(edit planner) == [(:expand, :copy_to("b", "a"), 22)]

  planner.set_size("o", 3)
  expect planner.end_period() == Review { plans: [], unfinished: ["o"] }
  expect planner.credits("o") == toward_b(20)

  planner.give_up(step(1, :copy_to("b", "a")))
  wait(edit planner)
  expect planner.credits("o") == toward_b(6)
}

test "a credit and a saving may together pass the largest Int" {
  var planner = with_o(pair(), ["a"], size: Int.max_value())
  wait(edit planner, "b", reads: Int.max_value() - 1)
  planner.report("o", "b", reads: Int.max_value())
  expect planned(edit planner) == [(:expand, :copy_to("b", "a"), Int.max_value())]
  expect planner.credits("o") == toward_b(Int.max_value())
}

test "credit outlives a restart and a new size, but not a removal" {
  var planner = with_o(line(), ["a"], size: 10)
  for _ in 0..2 { wait(edit planner, "b", reads: 4) }
  planner = restarted(planner)
  expect planner.size("o") == 10 and planner.credits("o") == toward_b(16)
  planner.set_size("o", 5)
  expect planner.credits("o") == toward_b(16)

  planner.report("o", "b", reads: 1)
  expect planned(edit planner) == [(:expand, :copy_to("b", "a"), 2)]
  expect planner.credits("o") == toward_b(10)

  planner.give_up(step(3, :copy_to("b", "a")))
  planner.remove("o")
  planner.add("p", ["c"])
  planner.add("o", ["a"])
  expect planner.objects() == ["o", "p"]
  expect planner.size("o") == 0 and planner.rent("o") == 0 and planner.credits("o").is_empty()
}

test "a size that was lowered before a restart still lowers an idle object's credit" {
  var planner = with_o(line(), ["a"], size: 10)
  wait(edit planner, "b", reads: 4)
  planner.set_size("o", 3)
  planner = restarted(planner)
  wait(edit planner)
  expect planner.credits("o") == toward_b(6)
}

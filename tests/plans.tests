// Which changes a period's requests call for, with no size, rent or pins.

import copies { Action, Change, Kind, Link, Planner }
import ./samples { line, pair, planned, star, step, with_o }

test "a lone copy moves if that saves more than expanding" {
  var planner = with_o(line(), ["a"])
  planner.report("o", "b", reads: 1, writes: 1_000_000)
  expect planned(edit planner) == [(:move, :copy_to("b", "a"), 2_000_002)]
}

test "a lone copy expands on a tie, and one more write makes it move" {
  (writes, kind, saving) = each((4, Kind.expand, 2), (5, Kind.move, 4))
  var planner = with_o(line(), ["a"])
  planner.report("o", "a", reads: 4)
  planner.report("o", "b", reads: 1, writes: writes)
  expect planned(edit planner) == [(kind, :copy_to("b", "a"), saving)]
}

test "a move that saves less doesn't hold back any expansion" {
  var planner = with_o(line(), ["b"])
  planner.report("o", "a", reads: 10)
  planner.report("o", "c", reads: 11, writes: 2)
  expect planned(edit planner)
    == [(:expand, :copy_to("c", "b"), 33), (:expand, :copy_to("a", "b"), 16)]
}

test "a lone copy at a hub can move toward the first site listed" {
  var planner = with_o(star(listed_first: "1"), ["hub"])
  planner.report("o", "1", writes: 5)
  planner.report("o", "2", writes: 2)
  expect planned(edit planner) == [(:move, :copy_to("1", "hub"), 3)]
}

test "a hub expands to every leaf that reads, and first to the one that saves most" {
  var planner = with_o(star(), ["hub"])
  for leaf in 1..=199 { planner.report("o", "{leaf}", reads: 2) }
  planner.report("o", "7", writes: 1)

  others = List.filled_by(199, at => at + 1).filter(leaf => leaf != 7)
  plan = planned(edit planner)
  expect plan[0] == (:expand, :copy_to("7", "hub"), 2)
  expect plan[1..] == others.map(leaf => (Kind.expand, Action.copy_to("{leaf}", "hub"), 1))
}

test "of two copies that tie, the one nearer to the first site listed goes" {
  (first, last, dropped) = each(("a", "d", "b"), ("d", "a", "c"))
  var planner = Planner.new(
    [first, "c", "b", last],
    [
      Link { a: "a", b: "b", cost: 1 },
      Link { a: "b", b: "c", cost: 1 },
      Link { a: "c", b: "d", cost: 1 },
    ],
  )
  planner.add("o", ["b", "c"])
  planner.report("o", "b", writes: 4)
  planner.report("o", "c", writes: 4)
  expect planner.end_period().plans[0].changes
    == [Change { kind: :contract, saving: 4, steps: [step(1, :drop_at(dropped))] }]
}

test "a saving can be as large as an Int" {
  var planner = with_o(pair(), ["a"])
  if each(true, false) {
    planner.report("o", "b", reads: Int.max_value())
  } else {
    planner.report("o", "b", writes: Int.max_value())
  }

  expect planner.end_period().plans[0].changes[0].saving == Int.max_value()
}

test "a network of one site never has a plan" {
  var planner = Planner.new(["a"], [])
  planner.add("o", ["a"])
  planner.report("o", "a", reads: 5, writes: 5)
  expect planner.end_period().plans.is_empty()
}

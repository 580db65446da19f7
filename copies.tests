// Adding objects, reporting requests and answering steps. Each other topic has a file in tests/.

import ./tests/samples { four_cities, line, step, with_o }

test "an object starts on a connected, nonempty set of known sites" {
  var planner = four_cities()
  expect planner.add("o", []) fails :no_copies
  expect planner.add("o", ["lima", "paris"]) fails :not_connected
  expect planner.add("o", ["paris", "oslo"]) fails :unknown_site("oslo")
  expect planner.copies("o") fails :unknown_object("o")

  planner.add("o", ["tokyo", "miami", "paris"])
  expect planner.add("o", ["lima"]) fails :repeated_object("o")
  expect planner.copies("o") == ["miami", "paris", "tokyo"]
}

test "a removed object is forgotten" {
  var planner = with_o(four_cities(), ["lima"])
  planner.remove("o")
  expect planner.remove("o") fails :unknown_object("o")
  expect planner.report("o", "lima", reads: 1) fails :unknown_object("o")
}

test "objects are listed in order of name" {
  var planner = four_cities()
  expect planner.objects().is_empty()
  for name in ["video", "icon", "logo", "Map", ""] { planner.add(name, ["lima"]) }
  planner.remove("icon")
  expect planner.objects() == ["", "Map", "logo", "video"]
}

test "names are compared exactly, and a site that's named twice counts once" {
  var planner = with_o(four_cities(), ["lima", "lima"])
  expect planner.copies("o") == ["lima"]
  expect planner.copies(each("O", "o ", "")) fails :unknown_object(_)
  expect planner.report("o", each("Lima", "lima ", ""), reads: 1) fails :unknown_site(_)
}

test "a report needs a known site, and counts that keep costs within an Int" {
  var planner = with_o(four_cities(), ["lima"])
  limit = Int.max_value() / 60
  expect planner.report("o", "oslo", reads: 1) fails :unknown_site("oslo")
  expect planner.report("o", "lima", reads: -1, writes: 2) fails :negative_count
  expect planner.report("o", "lima", reads: 2, writes: -1) fails :negative_count
  expect planner.report("o", "lima", Int.max_value(), Int.max_value()) fails :too_many_requests(_)

  planner.report("o", "lima", reads: limit - 1)
  planner.report("o", "tokyo", writes: 1)
  expect planner.report("o", "paris", each(0, 1), 1) fails Problem.too_many_requests(limit)
}

fn refusal(call: fn() fails Problem) -> Text {
  call() catch problem { return "{problem}" }
  "it was accepted"
}

test "a refusal says in words the first thing that's wrong with the call" {
  var planner = with_o(line(), ["a"])
  expect refusal(() => planner.report("p", "x", reads: -1)) == "there's no site called x"
  expect refusal(() => planner.pin("p", "x")) == "there's no site called x"
  expect refusal(() => planner.report("p", "a", reads: -1)) == "there's no object called p"
  expect refusal(() => planner.set_size("p", -1)) == "there's no object called p"
  expect refusal(() => planner.add("o", [])) == "there's already an object called o"
  expect refusal(() => planner.report("o", "a", reads: -1))
    == "a count of reads or writes can't be negative"
  expect refusal(() => planner.add("p", ["a", "c"]))
    == "every site between two of an object's copies needs a copy too"
  expect refusal(() => planner.pin("o", "b")) == "there's no confirmed copy to pin at b"
}

test "a move is one change, whose steps are confirmed in order" {
  var planner = with_o(four_cities(), ["paris"])
  (copying, dropping) = (step(1, :copy_to("tokyo", "paris")), step(1, :drop_at("paris")))
  move = Change { kind: :move, saving: 150, steps: [copying, dropping] }
  planner.report("o", "tokyo", writes: 5)
  expect planner.end_period().plans == [Plan { object: "o", changes: [move] }]

  expect planner.confirm(dropping) fails :not_next_step(_)
  expect planner.next_step("o") == copying and planner.copies("o") == ["paris"]
  planner.confirm(copying)

  // A repeated answer isn't taken for the drop's.
  expect planner.confirm(copying) fails :not_next_step(_)
  expect planner.give_up(copying) fails :not_next_step(_)
  expect planner.next_step("o") == dropping and planner.copies("o") == ["paris", "tokyo"]
  planner.confirm(dropping)
  expect planner.next_step("o") is none and planner.copies("o") == ["tokyo"]
}

test "a late answer to an earlier try doesn't confirm this one" {
  var planner = with_o(four_cities(), ["paris"])
  planner.report("o", "tokyo", writes: 5)
  first_try = planner.end_period().plans[0].changes[0].steps[0]
  planner.give_up(first_try)
  if each(true, false) {
    planner.remove("o")
    planner.add("o", ["paris"])
  }

  planner.report("o", "tokyo", writes: 5)
  _ = planner.end_period()
  expect planner.next_step("o") == step(2, first_try.action)
  expect planner.confirm(first_try) fails :not_next_step(_)
}

test "an object with steps left keeps them, and doesn't hold up the others" {
  var planner = with_o(four_cities(), ["paris"])
  planner.add("video", ["lima"])
  planner.report("o", "tokyo", writes: 5)
  copying = planner.end_period().plans[0].changes[0].steps[0]
  planner.report("o", "lima", reads: 99)
  planner.report("video", "tokyo", reads: 1)

  review = planner.end_period()
  expect review.unfinished == ["o"] and review.plans.map(plan => plan.object) == ["video"]
  planner.give_up(copying)

  // Lima's reads were in a period that's over.
  expect planner.end_period() == Review { plans: [], unfinished: ["video"] }
}

test "an object can't be removed until its steps have been answered" {
  var planner = with_o(line(), ["a", "b"])
  dropping = step(1, :drop_at("a"))
  planner.report("o", "b", writes: 5)
  expect planner.end_period().plans[0].changes
    == [Change { kind: :contract, saving: 10, steps: [dropping] }]

  expect planner.remove("o") fails :has_steps_left("o")
  expect planner.copies("o") == ["a", "b"] and planner.next_step("o") == dropping

  if each(true, false) { planner.confirm(dropping) } else { planner.give_up(dropping) }
  planner.remove("o")
  expect planner.copies("o") fails :unknown_object("o")
}

test "removing an object leaves the others' steps and reports alone" {
  var planner = four_cities()
  planner.add("icon", ["miami"])
  planner.add("o", ["paris"])
  planner.add("video", ["lima"])
  planner.report("o", "tokyo", writes: 5)
  copying = planner.end_period().plans[0].changes[0].steps[0]
  planner.report("video", "miami", reads: 3)

  planner.remove("icon")
  planner.confirm(copying)
  expect planner.next_step("o") == step(1, :drop_at("paris"))
  expect planner.end_period().plans
    is [Plan { object: "video", changes: [Change { saving: 30, .. }] }]
}

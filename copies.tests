// lima -10- miami -20- paris -30- tokyo
fn four_cities() -> Planner {
  Planner.new(
    ["paris", "lima", "miami", "tokyo"],
    [
      Link { a: "lima", b: "miami", cost: 10 },
      Link { a: "miami", b: "paris", cost: 20 },
      Link { a: "paris", b: "tokyo", cost: 30 },
    ],
  )
}

fn with_logo_at(sites: [Text]) -> Planner {
  var planner = four_cities()
  planner.add("logo", sites)
  planner
}

test "an object starts on a connected, nonempty set of known sites" {
  var planner = four_cities()
  expect planner.add("logo", []) fails :no_copies
  expect planner.add("logo", ["lima", "paris"]) fails :not_connected
  expect planner.add("logo", ["paris", "oslo"]) fails :unknown_site("oslo")
  expect planner.copies("logo") fails :unknown_object("logo")

  planner.add("logo", ["tokyo", "miami", "paris"])
  expect planner.add("logo", ["lima"]) fails :repeated_object("logo")
  expect planner.copies("logo") == ["miami", "paris", "tokyo"]
}

test "a removed object is forgotten" {
  var planner = with_logo_at(["lima"])
  planner.remove("logo")
  expect planner.remove("logo") fails :unknown_object("logo")
  expect planner.report("logo", "lima", reads: 1) fails :unknown_object("logo")
}

test "a report needs a known site, and counts that keep costs within an Int" {
  var planner = with_logo_at(["lima"])
  limit = Int.max_value() / 60
  expect planner.report("logo", "oslo", reads: 1) fails :unknown_site("oslo")
  expect planner.report("logo", "lima", reads: -1, writes: 2) fails :negative_count
  expect planner.report("logo", "lima", reads: 2, writes: -1) fails :negative_count
  expect planner.report("logo", "lima", Int.max_value(), Int.max_value()) fails :too_many_requests(
    _
  )

  planner.report("logo", "lima", reads: limit - 1)
  planner.report("logo", "tokyo", writes: 1)
  expect planner.report("logo", "paris", each(0, 1), 1) fails Problem.too_many_requests(limit)
}

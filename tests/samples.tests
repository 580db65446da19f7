// Small networks, and shorthand for the tests that follow one object, called o.

import copies { Action, Credit, Kind, Link, Planner, Review, Step }

// a -1- b
pub fn pair() -> Planner { Planner.new(["a", "b"], [Link { a: "a", b: "b", cost: 1 }]) }

// a -2- b -3- c
pub fn line() -> Planner {
  links = [Link { a: "a", b: "b", cost: 2 }, Link { a: "b", b: "c", cost: 3 }]
  Planner.new(["a", "b", "c"], links)
}

// lima -10- miami -20- paris -30- tokyo, where the first site listed isn't at an end.
pub fn four_cities() -> Planner {
  Planner.new(
    ["paris", "lima", "miami", "tokyo"],
    [
      Link { a: "lima", b: "miami", cost: 10 },
      Link { a: "miami", b: "paris", cost: 20 },
      Link { a: "paris", b: "tokyo", cost: 30 },
    ],
  )
}

// A hub, with the leaves 1 to 199 at a cost of 1 each. That's wide enough for a period with few
// requests to look only toward those.
pub fn star(listed_first: Str = "hub") -> Planner {
  leaves = List.filled_by(199, at => "{at + 1}")
  var sites: List<Text> = [listed_first]
  sites.append((leaves + ["hub"]).filter(site => site != listed_first))
  Planner.new(sites, leaves.map(leaf => Link { a: "hub", b: leaf, cost: 1 }))
}

// Adds o at these sites.
pub fn with_o(take planner: Planner, sites: [Text], size: Int = 0, rent: Int = 0) -> Planner {
  planner.add("o", sites)
  if size != 0 { planner.set_size("o", size) }
  if rent != 0 { planner.set_rent("o", rent) }
  planner
}

// The line, just after its first period has planned to move o from a to b.
pub fn about_to_move() -> Planner {
  var planner = with_o(line(), ["a"])
  planner.report("o", "b", writes: 5)
  expect planned(edit planner) == [(:move, :copy_to("b", "a"), 10)]
  planner
}

pub fn restarted(planner: Planner) -> Planner { Planner.restore(planner.save()) }

pub fn step(period: Int, take action: Action) -> Step { Step { object: "o", period, action } }

// Ends the period, and returns the kind, the first action and the saving of each of o's changes.
pub fn planned(edit planner: Planner) -> List<(Kind, Action, Int)> {
  planner.end_period().plans[0].changes.map(each => (each.kind, each.steps[0].action, each.saving))
}

// Ends a period with these requests for o at one site, and expects it to have no plan.
pub fn wait(edit planner: Planner, site: Str = "a", reads: Int = 0, writes: Int = 0) {
  planner.report("o", site, reads, writes)
  expect planner.end_period() == Review { plans: [], unfinished: [] }
}

pub fn confirm_all(edit planner: Planner) {
  while planner.next_step("o") is some(next) { planner.confirm(next) }
}

// The same credit for expanding and for moving from a to b.
pub fn toward_b(amount: Int) -> List<Credit> {
  [Kind.expand, Kind.move].map(kind => Credit { kind, site: "b", neighbor: "a", amount })
}

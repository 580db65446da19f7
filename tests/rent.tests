// The limits on a size and a rent, what rent does to a plan, and how it can strand the copies.

import copies { Link, Planner, Problem }
import ./samples { confirm_all, line, planned, restarted, wait, with_o }

test "a size and a rent are 0 until they're set, and outlive a restart but not a removal" {
  var planner = restarted(with_o(line(), ["a"], size: 7, rent: 9))
  expect planner.size("o") == 7 and planner.rent("o") == 9

  planner.remove("o")
  expect planner.size("o") fails :unknown_object("o")
  expect planner.rent("o") fails :unknown_object("o")
  expect planner.set_size("o", 1) fails :unknown_object("o")
  expect planner.set_rent("o", 1) fails :unknown_object("o")

  planner.add("o", ["a"])
  expect planner.size("o") == 0 and planner.rent("o") == 0
}

test "a size, a rent and a report are refused if a cost could pass the largest Int" {
  var planner = with_o(line(), ["a"])
  limit = 1_844_674_407_370_955_161
  expect planner.request_limit() == limit
  planner.set_size("o", limit)

  before = planner.save()
  expect planner.set_size("o", limit + 1) fails Problem.size_too_large(limit)
  expect planner.set_size("o", -1) fails :negative_size
  expect planner.set_rent("o", -1) fails :negative_rent
  expect planner.save() == before and planner.size("o") == limit

  planner.set_rent("o", 1)
  expect planner.report("o", "b", reads: limit) fails Problem.too_many_requests(limit - 1)
  planner.report("o", "b", reads: limit - 1)
  planner.set_rent("o", 2)
  expect planner.set_rent("o", each(3, Int.max_value())) fails :rent_too_large(2)
  expect planner.rent("o") == 2 and planner.request_limit() == limit
}

test "with no links, the largest rent leaves room for every request" {
  var planner = Planner.new(["a"], [])
  planner.add("o", ["a"])
  planner.set_size("o", Int.max_value())
  planner.set_rent("o", Int.max_value())
  planner.report("o", "a", reads: Int.max_value())
  expect planner.report("o", "a", writes: 1) fails :too_many_requests(_)
  planner = restarted(planner)
  expect planner.end_period().plans.is_empty()
}

test "an idle object with rent drops the copies at its ends, and keeps its last" {
  var planner = with_o(line(), ["a", "b", "c"], rent: 3)
  expect planned(edit planner) == [(:contract, :drop_at("a"), 3), (:contract, :drop_at("c"), 3)]

  planner = with_o(line(), ["b", "c"], rent: 3)
  expect planned(edit planner) == [(:contract, :drop_at("b"), 3)]
  confirm_all(edit planner)
  expect planner.end_period().plans.is_empty() and planner.copies("o") == ["c"]
}

test "a copy isn't dropped in a plan that expands from it" {
  var planner = with_o(line(), ["a", "b"], rent: 5)
  planner.report("o", "a", reads: 3)
  planner.report("o", "c", reads: 2)
  expect planned(edit planner) == [(:expand, :copy_to("c", "b"), 1)]
}

test "the other of a pair goes instead, though dropping it saves less" {
  var planner = with_o(line(), ["a", "b"], rent: 20)
  planner.report("o", "a", reads: 9)
  planner.report("o", "c", reads: 7)
  expect planned(edit planner) == [(:expand, :copy_to("c", "b"), 1), (:contract, :drop_at("a"), 2)]
}

test "a lone copy with rent moves only if that saves more than all of its expansions together" {
  rent = each(9, 10, 11)
  var planner = with_o(line(), ["b"], rent: 99)
  planner.report("o", "a", reads: 10)
  planner.report("o", "c", reads: 4)
  planner.set_rent("o", rent)
  match rent {
    9 => expect planned(edit planner)
      == [(:expand, :copy_to("a", "b"), 11), (:expand, :copy_to("c", "b"), 3)]
    10 => expect planned(edit planner)
      == [(:expand, :copy_to("a", "b"), 10), (:expand, :copy_to("c", "b"), 2)]
    else => expect planned(edit planner) == [(:move, :copy_to("a", "b"), 12)]
  }
}

test "with rent, the copies may stop short of the best region" {
  // Copies at b and c together would save 20, for 18 in rent. One at b alone saves 8, for 9.
  var planner = with_o(line(), ["a"], rent: 9)
  planner.report("o", "a", reads: 10)
  wait(edit planner, "c", reads: 4)
}

// Does what README.md says under "Putting an object right", but for the saves and the data.
fn Planner.put_right(edit self, sites: [Text]) {
  (size, rent, pins) = (@size("o"), @rent("o"), @pins("o"))
  @remove("o")
  @add("o", sites)
  @set_size("o", size)
  @set_rent("o", rent)
  for site in pins { @pin("o", site) }
}

// Ends 100 periods with these reads at each of the sites, and expects no plan or credit.
fn Planner.expect_to_stay(edit self, readers: [Text], reads: Int) {
  for _ in 0..100 {
    for site in readers { @report("o", site, reads) }
    expect @end_period().plans.is_empty() and @credits("o").is_empty()
  }
}

test "with rent, useless copies may stay for good, and so does a lone copy in their place" {
  sites = List.filled_by(100, site => "{site}")
  links = List.filled_by(99, at => {
    Link { a: sites[at], b: sites[at + 1], cost: if at == 0 or at == 98 { 1000 } else { 1 } }
  })

  var planner = Planner.new(sites, links)
  planner.add("o", sites)
  planner.set_rent("o", 500)
  planner.expect_to_stay(["0", "99"], reads: 1)

  planner.put_right(["50"])
  planner.expect_to_stay(["0", "99"], reads: 1)
}

test "with rent, a pin may keep the copies from their readers, until they're put there" {
  links = [Link { a: "a", b: "b", cost: 1 }, Link { a: "b", b: "c", cost: 1000 }]
  var planner = Planner.new(["a", "b", "c"], links)
  planner.add("o", ["a"])
  planner.set_rent("o", 20)
  planner.pin("o", "a")
  planner.expect_to_stay(["c"], reads: 10)

  if each(true, false) {
    planner.put_right(["a", "b", "c"])
    planner.expect_to_stay(["c"], reads: 10)
    expect planner.pins("o") == ["a"] and planner.rent("o") == 20
  } else {
    planner.unpin("o", "a")
    planner.report("o", "c", reads: 10)
    expect planned(edit planner) == [(:move, :copy_to("b", "a"), 10)]
  }
}

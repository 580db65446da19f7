fn link(a: Str, b: Str, cost: Int = 1) -> Link { Link { a, b, cost } }

test "links may come in any order, and point either way" {
  network = Network.new(["a", "b", "c"], [link("b", "c", 7), link("c", "a", 2)])
  expect network.names == ["a", "c", "b"] and network.total_cost == 9
  expect network.find("b") == 2 and network.find("z") is none
  expect network.tree.parent(2) == 1 and network.tree.link_cost(2) == 7
  expect network.tree.neighbors(1) == [0, 2]
}

expect Network.new(["a"], []).tree.size() == 1

test "each site is listed once" {
  expect Network.new([], []) fails :no_sites
  expect Network.new(["a", "a"], []) fails :repeated_site("a")
  expect Network.new(["a"], [link("a", "z")]) fails :unknown_site("z")
}

test "the links have to be a tree" {
  sites: List<Text> = ["a", "b", "c"]
  expect Network.new(sites, [link("a", "b")]) fails :unreachable("c")
  expect Network.new(sites, [link("a", "a")]) fails :cycle(Link { a: "a", b: "a", .. })
  expect Network.new(sites, [link("a", "b"), link("b", "a")]) fails :cycle(_)
  expect Network.new(sites, [link("a", "b"), link("b", "c"), link("c", "a")]) fails :cycle(_)

  // This has as many links as a tree would.
  expect Network.new(sites, [link("b", "c"), link("c", "b")]) fails :unreachable("b")
}

test "costs are positive, and their total fits in an Int" {
  expect Network.new(["a", "b"], [link("a", "b", each(0, -1))]) fails :cost_below_one(_)

  dearest = link("a", "b", Int.max_value())
  expect Network.new(["a", "b"], [dearest]).total_cost == Int.max_value()
  expect Network.new(["a", "b", "c"], [dearest, link("b", "c")]) fails :total_cost_too_large
}

test "of all lists of three links among four sites, just the trees are accepted" {
  sites: List<Text> = ["a", "b", "c", "d"]
  var accepted = 0
  for choice in 0..4096 {
    ends = List.filled_by(6, at => sites[(choice >> (2 * at)) & 3])
    links = List.filled_by(3, at => link(ends[2 * at], ends[2 * at + 1], at + 1))
    network = Network.new(sites, links) catch _ { continue }
    accepted += 1
    for given in links {
      a = network.find(given.a) else panic("every site has a number")
      b = network.find(given.b) else panic("every site has a number")
      expect network.name(a) == given.a and network.tree.parent(max(a, b)) == min(a, b)
      expect network.tree.link_cost(max(a, b)) == given.cost
    }
  }

  // There are 16 trees, whose links have 6 orders and 8 choices of direction.
  expect accepted == 16 * 6 * 8
}

test "a restored network has the same numbers, links and costs" {
  network = Network.new(["b", "", "c", "d"], [link("c", "d", 5), link("c", "b", 7), link("b", "")])
  restored = Network.restore(network.save()) else panic("it was refused")
  expect restored.names == ["b", "c", "", "d"] and restored.numbers == network.numbers
  expect restored.tree == network.tree and restored.total_cost == 13
}

test "a saved network has to be a tree, with names that differ and costs that fit" {
  second = SavedSite { name: "b", parent: 0, cost: 1 }
  third = SavedSite { name: "c", parent: 1, cost: Int.max_value() - 1 }
  expect Network.restore(SavedNetwork { root: "a", others: [second, third] }) is not none

  wrong = each(
    SavedSite { ..third, parent: each(2, 3) },
    SavedSite { ..third, name: each("a", "b") },
    SavedSite { ..third, cost: Int.max_value() },
  )
  expect Network.restore(SavedNetwork { root: "a", others: [second, wrong] }) is none
}

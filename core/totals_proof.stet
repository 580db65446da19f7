// Why one pass from the leaves to the root gives every subtree's total, and why a walk up from each
// request does too.

part of totals

// Whether a site's count is part of `at`'s, once the sites from `done` on have been added to their
// parents.
spec fn has_reached(tree: Tree, done: Int, site: Int, at: Int) -> Bool {
  decreases max(site, 0)
  claim if result { at <= site }

  site == at or (0 < done <= site < tree.size() and has_reached(tree, done, tree.parent(site), at))
}

spec fn share(tree: Tree, tally: Tally, done: Int, site: Int, at: Int) -> Int {
  if has_reached(tree, done, site, at) { count_at(tally, site) } else { 0 }
}

spec fn gathered(tree: Tree, tally: Tally, done: Int, at: Int) -> Int {
  opaque

  range_list(0, tree.size()).sum(site => share(tree, tally, done, site, at))
}

proof fn nothing_gathered_yet(tree: Tree, tally: Tally, at: Int) {
  require 0 <= at < tree.size()

  claim gathered(tree, tally, tree.size(), at) == count_at(tally, at)
}

proof fn reaches_one_more(tree: Tree, tally: Tally, next: Int, site: Int, at: Int) {
  require 0 < next < tree.size(), 0 <= site < tree.size()
  decreases site

  claim has_reached(tree, next, site, at)
    == (has_reached(tree, next + 1, site, at)
      or (at == tree.parent(next) and has_reached(tree, next + 1, site, next)))
  claim not (has_reached(tree, next + 1, site, tree.parent(next))
    and has_reached(tree, next + 1, site, next))

  if site > 0 { reaches_one_more(tree, tally, next, tree.parent(site), at) }
}

proof fn gathers_one_more(tree: Tree, tally: Tally, next: Int, at: Int) {
  require 0 < next < tree.size()

  claim gathered(tree, tally, next, at)
    == gathered(tree, tally, next + 1, at)
      + if at == tree.parent(next) { gathered(tree, tally, next + 1, next) } else { 0 }

  prove every site in 0..tree.size() {
    share(tree, tally, next, site, at)
      == share(tree, tally, next + 1, site, at)
        + if at == tree.parent(next) { share(tree, tally, next + 1, site, next) } else { 0 }
  } by {
    reaches_one_more(tree, tally, next, site, at)
  }
}

proof fn all_gathered(tree: Tree, tally: Tally, at: Int) {
  claim gathered(tree, tally, 1, at) == count_under(tree, tally, at)

  prove every site in 0..tree.size() { has_reached(tree, 1, site, at) == tree.is_under(site, at) }
}

proof fn gathered_is_within_whole(tree: Tree, tally: Tally, done: Int, at: Int) {
  require is_tally_on(tree, tally)

  claim 0 <= gathered(tree, tally, done, at) <= count_under(tree, tally, 0)

  prove every site in 0..tree.size() { tree.is_under(site, 0) } by {
    all_are_under_root(tree, site)
  }
}

// The part of a subtree's count that's in the tally's first `done` entries.
spec fn under_in_first(tree: Tree, tally: Tally, done: Int, at: Int) -> Int {
  opaque

  range_list(0, tree.size())
    .sum(site => if tree.is_under(site, at) { count_in_first(tally, done, site) } else { 0 })
}

proof fn counts_one_more(tree: Tree, tally: Tally, done: Int, at: Int) {
  require is_tally_on(tree, tally), 0 <= done < tally.size

  spec next = tally.keys()[done]

  claim under_in_first(tree, tally, done + 1, at)
    == under_in_first(tree, tally, done, at)
      + if tree.is_under(next, at) { count_at(tally, next) } else { 0 }
  claim under_in_first(tree, tally, done + 1, at) <= count_under(tree, tally, 0)

  sum_differs_at(
    range_list(0, tree.size()),
    next,
    site => if tree.is_under(site, at) { count_in_first(tally, done, site) } else { 0 },
    site => if tree.is_under(site, at) { count_in_first(tally, done + 1, site) } else { 0 },
  )
  prove under_in_first(tree, tally, done + 1, at) <= count_under(tree, tally, at)
  part_is_within_whole(tree, tally, at)
}

proof fn all_counted(tree: Tree, tally: Tally, at: Int) {
  claim under_in_first(tree, tally, tally.size, at) == count_under(tree, tally, at)
}

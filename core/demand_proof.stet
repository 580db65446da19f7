// Why a tally's count for the whole tree is the sum of its entries, and no subtree's is larger.

part of demand

pub proof fn report_adds_to_whole(tree: Tree, before: Tally, after: Tally, site: Site) {
  require site < tree.size()
  require every at in 0..tree.size() { at == site or count_at(after, at) == count_at(before, at) }

  claim count_under(tree, after, 0) - count_under(tree, before, 0)
    == count_at(after, site) - count_at(before, site)

  all_are_under_root(tree, site)
  sum_differs_at(
    range_list(0, tree.size()),
    site,
    at => if tree.is_under(at, 0) { count_at(before, at) } else { 0 },
    at => if tree.is_under(at, 0) { count_at(after, at) } else { 0 },
  )
}

pub proof fn part_is_within_whole(tree: Tree, tally: Tally, ancestor: Int) {
  require is_tally_on(tree, tally)

  claim 0 <= count_under(tree, tally, ancestor) <= count_under(tree, tally, 0)

  prove every site in 0..tree.size() { tree.is_under(site, 0) } by {
    all_are_under_root(tree, site)
  }
}

proof fn whole_is_sum_of_entries(tree: Tree, tally: Tally) {
  require is_tally_on(tree, tally)

  claim count_under(tree, tally, 0) == tally.values().sum()

  entries_add_up(tree, tally, tally.size)
  prove every site in 0..tree.size() { tree.is_under(site, 0) } by {
    all_are_under_root(tree, site)
  }
}

// A site's count, if it's in one of the tally's first `done` entries.
pub spec fn count_in_first(tally: Tally, done: Int, site: Int) -> Int {
  if tally.keys().first_items(done).any(key => key == site) { count_at(tally, site) } else { 0 }
}

proof fn entries_add_up(tree: Tree, tally: Tally, done: Int) {
  require is_tally_on(tree, tally), 0 <= done <= tally.size
  decreases done

  claim range_list(0, tree.size()).sum(site => count_in_first(tally, done, site))
    == tally.values()[..done].sum()

  if done > 0 {
    entries_add_up(tree, tally, done - 1)
    sum_differs_at(
      range_list(0, tree.size()),
      tally.keys()[done - 1],
      site => count_in_first(tally, done - 1, site),
      site => count_in_first(tally, done, site),
    )
  }
}

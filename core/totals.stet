// Adds up a tally for every subtree. A few requests on a wide tree are added along their paths to
// the root, and any others in one pass over the sites.

part totals_proof

import ./demand { Tally, count_at, count_in_first, count_under, is_tally_on, part_is_within_whole }
import ./tree { Site, Tree, all_are_under_root }

// A tally that has been added up for every subtree, so that either side of a link takes one lookup.
pub type Totals { subtrees: Subtrees }
  claim every site: Site { 0 <= @total_under(site) <= @total_under(0) }

// The sparse form has an entry just for each subtree that has requests.
type Subtrees = dense(List<Int>) | sparse(Tally)

// Paths are only followed if the tree has this many sites for each of their links. A step in a Map
// is slower than one in a List, and finding that the paths are too long has to cost little.
const sites_per_step = 32

// This takes time for the tree's depth at each of the tally's sites, but never much more than one
// pass over the whole tree would.
pub fn Totals.of(tree: Tree, tally: Tally) -> Totals {
  proved require is_tally_on(tree, tally), count_under(tree, tally, 0) <= Int.max_value()

  claim result.is_of(tree, tally)

  // No subtree has more than the whole, so `on_side` can subtract one from it.
  prove every at in 0..tree.size() {
    0 <= count_under(tree, tally, at) <= count_under(tree, tally, 0)
  } by {
    part_is_within_whole(tree, tally, at)
  }

  if reaches_root_within(tree, tally, tree.size() / sites_per_step) {
    Totals { subtrees: :sparse(totals_on_paths(tree, tally)) }
  } else {
    Totals { subtrees: :dense(totals_everywhere(tree, tally)) }
  }
}

// Whether the paths from the tally's sites to the root have at most this many links between them.
fn reaches_root_within(tree: Tree, tally: Tally, links: Size) -> Bool {
  proved require is_tally_on(tree, tally)

  var left = links
  for start, _ in tally {
    var site = start
    while site > 0 {
      decreases left

      if left == 0 { return false }
      left -= 1
      site = tree.parent(site)
    }
  }

  true
}

// Adds each count to the sites on its path to the root.
fn totals_on_paths(tree: Tree, tally: Tally) -> Tally {
  proved require is_tally_on(tree, tally), count_under(tree, tally, 0) <= Int.max_value()

  claim is_tally_on(tree, result)
  claim every at in 0..tree.size() { count_at(result, at) == count_under(tree, tally, at) }

  var under = Tally()
  prove every at in 0..tree.size() { under_in_first(tree, tally, 0, at) == 0 }
  for done in 0..tally.size {
    invariant every at in 0..tree.size() {
      count_at(under, at) == under_in_first(tree, tally, done, at)
    }

    prove every at in 0..tree.size() {
      under_in_first(tree, tally, done + 1, at) <= Int.max_value()
        and under_in_first(tree, tally, done + 1, at)
          == under_in_first(tree, tally, done, at)
            + if tree.is_under(tally.key_at(done), at) { tally.value_at(done) } else { 0 }
    } by {
      counts_one_more(tree, tally, done, at)
    }

    add_to_path(tree, edit under, tally.key_at(done), tally.value_at(done))
  }

  prove every at in 0..tree.size() {
    under_in_first(tree, tally, tally.size, at) == count_under(tree, tally, at)
  } by {
    all_counted(tree, tally, at)
  }

  under
}

fn add_to_path(tree: Tree, edit under: Tally, start: Site, count: Int) {
  proved require is_tally_on(tree, under), start < tree.size(), count > 0
  proved require every at in 0..tree.size() {
    if tree.is_under(start, at) { count_at(under, at) + count <= Int.max_value() }
  }

  claim is_tally_on(tree, under)
  claim every at in 0..tree.size() {
    count_at(under, at)
      == count_at(old under, at) + if tree.is_under(start, at) { count } else { 0 }
  }

  var site = start
  loop {
    invariant site < tree.size() and is_tally_on(tree, under)
    invariant every at in 0..=site { tree.is_under(start, at) == tree.is_under(site, at) }
    invariant every at in 0..tree.size() {
      count_at(under, at)
        == count_at(old under, at) + if at > site and tree.is_under(start, at) { count } else { 0 }
    }

    decreases site

    under.get_or_insert(site, 0) += count
    if site == 0 { return }
    site = tree.parent(site)
  }
}

// Adds each site's total to its parent's, from the leaves up.
fn totals_everywhere(tree: Tree, tally: Tally) -> List<Int> {
  proved require is_tally_on(tree, tally), count_under(tree, tally, 0) <= Int.max_value()

  claim result.size == tree.size()
  claim every at in 0..tree.size() { result[at] == count_under(tree, tally, at) }

  var under = List.filled(tree.size(), 0)
  for site, count in tally {
    invariant every at in 0..tree.size() {
      under[at] == if _rest.has(at) { 0 } else { count_at(tally, at) }
    }

    under[site] = count
  }

  prove every at in 0..tree.size() { under[at] == gathered(tree, tally, tree.size(), at) } by {
    nothing_gathered_yet(tree, tally, at)
  }

  for site in reverse 1..tree.size() {
    invariant every at in 0..tree.size() { under[at] == gathered(tree, tally, site, at) }

    prove every at in 0..tree.size() {
      gathered(tree, tally, site, at)
        == gathered(tree, tally, site + 1, at)
          + if at == tree.parent(site) { gathered(tree, tally, site + 1, site) } else { 0 }
    } by {
      gathers_one_more(tree, tally, site, at)
    }

    proof gathered_is_within_whole(tree, tally, site, tree.parent(site))
    under[tree.parent(site)] += under[site]
  }

  prove every at in 0..tree.size() {
    gathered(tree, tally, 1, at) == count_under(tree, tally, at)
  } by {
    all_gathered(tree, tally, at)
  }

  under
}

// Returns the count for the sites on `site`'s side of its link to `neighbor`.
pub fn Totals.on_side(self, site: Site, neighbor: Site) -> Int {
  proved require @covers(max(site, neighbor))

  if site > neighbor { @under(site) } else { @under(0) - @under(neighbor) }
}

fn Totals.under(self, site: Site) -> Int {
  proved require @covers(site)

  claim result == @total_under(site)

  match @subtrees {
    :dense(counts) => counts[site]
    :sparse(counts) => counts.get(site) else 0
  }
}

// The sites whose subtrees have requests. They aren't listed if that would take a visit to every
// site.
pub type SubtreesWithRequests = listed(List<Site>) | too_many_to_list

pub fn Totals.subtrees_with_requests(self) -> SubtreesWithRequests {
  match @subtrees {
    :dense(_) => :too_many_to_list
    :sparse(counts) => :listed(counts.keys())
  }
}

pub spec fn Totals.is_of(self, tree: Tree, tally: Tally) -> Bool {
  (every site in 0..tree.size() { @total_under(site) == count_under(tree, tally, site) })
    and match @subtrees {
      :dense(counts) => counts.size == tree.size()
      :sparse(counts) => is_tally_on(tree, counts)
    }
}

spec fn Totals.covers(self, site: Site) -> Bool {
  if @subtrees is :dense(counts) { site < counts.size } else { true }
}

spec fn Totals.total_under(self, site: Int) -> Int {
  match @subtrees {
    :dense(counts) => counts.get(site) else 0
    :sparse(counts) => count_at(counts, site)
  }
}

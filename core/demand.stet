// The reads and writes of one object in one period.

part demand_proof

import ./tree { Site, Tree, all_are_under_root }

// How many requests each site saw. A site that saw none has no entry.
pub type Tally = Map<Site, Int>

pub type Demand {
  pub readonly reads: Tally = Map(),
  pub readonly writes: Tally = Map(),
  pub readonly total: Int = 0,
}
  claim @total >= 0
  claim every _, count in @reads { count <= @total }
  claim every _, count in @writes { count <= @total }

pub fn Demand.new() -> Demand {
  claim result.is_empty()

  Demand {}
}

// Returns none unless the counts are positive, are at the tree's sites, and total at most `limit`.
pub fn Demand.of(tree: Tree, reads: Tally, writes: Tally, limit: Int) -> Demand? {
  claim (result is not none)
    == (is_tally_on(tree, reads)
      and is_tally_on(tree, writes)
      and count_under(tree, reads, 0) + count_under(tree, writes, 0) <= limit)
  claim if result is some(demand) {
    identical(demand.reads, reads)
      and identical(demand.writes, writes)
      and demand.total == count_under(tree, reads, 0) + count_under(tree, writes, 0)
  }

  total = try (try total_of(tree, reads)).checked_add(try total_of(tree, writes))
  if total > limit { return none }
  Demand { reads, writes, total }
}

fn total_of(tree: Tree, tally: Tally) -> Int? {
  claim (result is not none)
    == (is_tally_on(tree, tally) and count_under(tree, tally, 0) <= Int.max_value())
  claim if result is some(total) {
    total == count_under(tree, tally, 0)
      and total >= 0
      and every _, count in tally { count <= total }
  }

  if tally.any((site, count) => site >= tree.size() or count <= 0) { return none }

  proof whole_is_sum_of_entries(tree, tally)
  var total = 0
  for count in tally.values() { total = try total.checked_add(count) }
  total
}

pub fn Demand.add(edit self, site: Site, reads: Int, writes: Int) {
  require reads >= 0, writes >= 0
  require reads <= Int.max_value() - @total - writes

  claim @is_after_report(old self, site, reads, writes)

  if reads > 0 { @reads.get_or_insert(site, 0) += reads }
  if writes > 0 { @writes.get_or_insert(site, 0) += writes }
  @total += reads + writes
}

pub spec fn Demand.is_empty(self) -> Bool {
  @reads.is_empty() and @writes.is_empty() and @total == 0
}

// Whether this is `before` with just these requests added, all at one site.
pub spec fn Demand.is_after_report(
  self,
  before: Demand,
  site: Site,
  reads: Int,
  writes: Int,
) -> Bool {
  @total == before.total + reads + writes and every at: Site {
    count_at(@reads, at) == count_at(before.reads, at) + (if at == site { reads } else { 0 })
      and count_at(@writes, at)
        == count_at(before.writes, at) + (if at == site { writes } else { 0 })
  }
}

// Whether the requests are all at the tree's sites, add up to the total, and can be priced there.
pub spec fn Demand.is_within(self, tree: Tree) -> Bool {
  is_tally_on(tree, @reads)
    and is_tally_on(tree, @writes)
    and @total == count_under(tree, @reads, 0) + count_under(tree, @writes, 0)
    and can_be_priced(@total, tree)
}

// Whether this many requests would cost no more than an Int holds, even if each crossed every link.
pub spec fn can_be_priced(requests: Int, tree: Tree) -> Bool {
  0 <= requests <= Int.max_value() and requests * tree.total_cost() <= Int.max_value()
}

pub spec fn is_tally_on(tree: Tree, tally: Tally) -> Bool {
  every site, count in tally { site < tree.size() and count > 0 }
}

// The count for the sites on `site`'s side of its link to `neighbor`.
pub spec fn count_on_side(tree: Tree, tally: Tally, site: Int, neighbor: Int) -> Int {
  if site > neighbor {
    count_under(tree, tally, site)
  } else {
    count_under(tree, tally, 0) - count_under(tree, tally, neighbor)
  }
}

pub spec fn count_under(tree: Tree, tally: Tally, ancestor: Int) -> Int {
  opaque

  range_list(0, tree.size())
    .sum(site => if tree.is_under(site, ancestor) { count_at(tally, site) } else { 0 })
}

pub spec fn count_at(tally: Tally, site: Int) -> Int { tally.get(site) else 0 }

// What a period costs, and what one change to a region saves.
//
// A read travels to the nearest copy. A write travels to every copy, and crosses each link once.
// Every copy pays rent.

part cost_proof

import ./demand { Demand, count_on_side, part_is_within_whole }
import ./region { Region }
import ./terms { can_be_charged }
import ./totals { SubtreesWithRequests, Totals }
import ./tree { Site, Tree, link_is_within_total }

pub type Kind = expand | contract | move

// A change works across one link. It gives `site` a copy, or in a contraction drops that copy. Its
// neighbor `anchor` has a copy beforehand, and only loses it in a move.
pub data Change { kind: Kind, site: Site, anchor: Site }

// A period's demand and rent, ready for pricing changes.
pub type Traffic {
  tree: Frozen<Tree>,
  reads: Totals,
  writes: Totals,
  rent: Int,
  source: ProofOnly<Demand>,
}
  claim @source.is_within(@tree) and can_be_charged(@source.total, @rent, @tree)
  claim @reads.is_of(@tree, @source.reads) and @writes.is_of(@tree, @source.writes)

pub fn Traffic.of(tree: Frozen<Tree>, demand: Demand, rent: Int) -> Traffic {
  proved require demand.is_within(tree), can_be_charged(demand.total, rent, tree)

  claim result.is_of(tree, demand, rent)

  // Neither count is negative, so each fits in an Int as their total does.
  proof part_is_within_whole(tree, demand.reads, 0)
  proof part_is_within_whole(tree, demand.writes, 0)
  Traffic {
    tree,
    reads: Totals.of(tree, demand.reads),
    writes: Totals.of(tree, demand.writes),
    rent,
    source: proof_only(demand),
  }
}

// Returns how much a change lowers the period's cost, which is negative if it raises it. Only the
// traffic on its own link differs, and one rent, so this doesn't depend on the other copies.
pub fn Traffic.saving(self, change: Change) -> Int {
  proved require @tree.has_link(change.site, change.anchor)

  claim every demand: Demand {
    if @is_of(@tree, demand, @rent) { result == saving_of(@tree, demand, @rent, change) }
  }

  proof saving_fits(@tree, @source, @rent, change)
  Change { kind, site, anchor } = change
  site_reads = @reads.on_side(site, anchor)
  site_writes = @writes.on_side(site, anchor)
  anchor_reads = @reads.on_side(anchor, site)
  anchor_writes = @writes.on_side(anchor, site)
  fewer_crossings = match kind {
    :expand => site_reads - anchor_writes
    :contract => anchor_writes - site_reads
    :move => (site_reads + site_writes) - (anchor_reads + anchor_writes)
  }

  fewer_crossings * @tree.link_cost(max(site, anchor)) + rent_saved(kind, @rent)
}

// A site may be listed twice. One that's left out of a list isn't worth a copy from its parent.
pub fn Traffic.subtrees_with_requests(self) -> SubtreesWithRequests {
  claim if result is :listed(sites) {
    (every site in sites { site < @tree.size() }) and every demand: Demand {
      every change: Change {
        if @is_of(@tree, demand, @rent)
            and change.kind != :contract
            and change.site > change.anchor
            and saving_of(@tree, demand, @rent, change) > 0 {
          sites.has(change.site)
        }
      }
    }
  }

  :listed(with_reads) = @reads.subtrees_with_requests() else return :too_many_to_list
  :listed(with_writes) = @writes.subtrees_with_requests() else return :too_many_to_list
  :listed(with_reads + with_writes)
}

// In a period with no requests, this is all that a change saves.
pub fn rent_saved(kind: Kind, rent: Int) -> Int {
  proved require rent >= 0

  match kind {
    :expand => -rent
    :contract => rent
    :move => 0
  }
}

pub spec fn Traffic.is_of(self, tree: Tree, demand: Demand, rent: Int) -> Bool {
  identical(@tree, tree)
    and @reads.is_of(tree, demand.reads)
    and @writes.is_of(tree, demand.writes)
    and @rent == rent
}

// The cost of a period whose copies are in `region`.
pub spec fn cost(region: Region, demand: Demand, rent: Int) -> Int {
  traffic_cost(region, demand) + rent * copy_count(region)
}

spec fn copy_count(region: Region) -> Int {
  opaque

  range_list(0, region.tree.size()).sum(site => copies_at(region, site))
}

spec fn copies_at(region: Region, site: Int) -> Int {
  if 0 <= site < region.tree.size() and region.has(site) { 1 } else { 0 }
}

// Each link's cost, times its crossings.
spec fn traffic_cost(region: Region, demand: Demand) -> Int {
  opaque

  range_list(1, region.tree.size()).sum(link => cost_on_link(region, demand, link))
}

spec fn cost_on_link(region: Region, demand: Demand, link: Int) -> Int {
  opaque

  if not 0 < link < region.tree.size() { return 0 }
  tree = region.tree
  parent = tree.parent(link)
  is_below = has_copy_below(region, link)
  is_above = has_copy_above(region, link)

  // A read only crosses if its own side has no copy, and a write crosses if the other side has one.
  reads_up = if is_below { 0 } else { count_on_side(tree, demand.reads, link, parent) }
  reads_down = if is_above { 0 } else { count_on_side(tree, demand.reads, parent, link) }
  writes_up = if is_above { count_on_side(tree, demand.writes, link, parent) } else { 0 }
  writes_down = if is_below { count_on_side(tree, demand.writes, parent, link) } else { 0 }
  (reads_up + reads_down + writes_up + writes_down) * tree.link_cost(link)
}

spec fn has_copy_below(region: Region, link: Int) -> Bool {
  any site in region.sites { region.tree.is_under(site, link) }
}

spec fn has_copy_above(region: Region, link: Int) -> Bool {
  any site in region.sites { not region.tree.is_under(site, link) }
}

// Whether the change can be made to this region. A pinned copy can't be dropped or moved.
pub spec fn Change.fits(self, region: Region) -> Bool {
  match @kind {
    :expand => region.can_add(@site, @anchor)
    :contract => region.can_remove(@site, @anchor) and not region.is_pinned(@site)
    :move =>
      region.can_add(@site, @anchor) and region.is_lone(@anchor) and not region.is_pinned(@anchor)
  }
}

// Tests a change that came from a save. For a contraction, `ends` has to be `region.ends()`.
pub fn Change.is_possible(self, region: Region, ends: Map<Site, Site>) -> Bool {
  proved require if @kind == :contract {
    (ends.get(@site) == @anchor) == region.can_remove(@site, @anchor)
  }

  claim result == @fits(region)

  if @kind == :contract {
    return ends.get(@site) == @anchor and not region.is_pinned(@site)
  }

  if @kind == :move and (region.is_pinned(@anchor) or not region.has_only(@anchor)) { return false }
  region.tree.are_neighbors(@site, @anchor) and region.has(@anchor) and not region.has(@site)
}

// Whether making the change to `before` gives `after`.
pub spec fn Change.turns(self, before: Region, after: Region) -> Bool {
  identical(before.tree, after.tree) and identical(before.pins, after.pins) and every site: Site {
    after.has(site) == match @kind {
      :expand => before.has(site) or site == @site
      :contract => before.has(site) and site != @site
      :move => site == @site
    }
  }
}

// Whether the change lowers the period's cost by `saving`, in every region of the tree that it
// fits.
pub spec fn Change.saves(self, saving: Int, tree: Tree, demand: Demand, rent: Int) -> Bool {
  opaque

  every before: Region {
    every after: Region {
      if identical(before.tree, tree) and @fits(before) and @turns(before, after) {
        cost(before, demand, rent) - cost(after, demand, rent) == saving
      }
    }
  }
}

// Why one link's traffic and one rent tell how much a change lowers the whole cost, and why both
// fit in an Int.

part of cost

// What a change saves in a period, as `saving_is_exact` shows.
pub spec fn saving_of(tree: Tree, demand: Demand, rent: Int, change: Change) -> Int {
  saving_on_link(tree, demand, change) - rent * copies_added(change.kind)
}

spec fn copies_added(kind: Kind) -> Int {
  match kind {
    :expand => 1
    :contract => -1
    :move => 0
  }
}

spec fn saving_on_link(tree: Tree, demand: Demand, change: Change) -> Int {
  if not tree.has_link(change.site, change.anchor) { return 0 }
  site_reads = count_on_side(tree, demand.reads, change.site, change.anchor)
  site_writes = count_on_side(tree, demand.writes, change.site, change.anchor)
  anchor_reads = count_on_side(tree, demand.reads, change.anchor, change.site)
  anchor_writes = count_on_side(tree, demand.writes, change.anchor, change.site)
  fewer_crossings = match change.kind {
    :expand => site_reads - anchor_writes
    :contract => anchor_writes - site_reads
    :move => (site_reads + site_writes) - (anchor_reads + anchor_writes)
  }

  fewer_crossings * tree.link_cost(max(change.site, change.anchor))
}

pub proof fn saving_is_exact(tree: Tree, demand: Demand, rent: Int, change: Change) {
  spec saving = saving_of(tree, demand, rent, change)

  claim change.saves(saving, tree, demand, rent)

  prove every before: Region {
    every after: Region {
      if identical(before.tree, tree) and change.fits(before) and change.turns(before, after) {
        cost(before, demand, rent) - cost(after, demand, rent) == saving
      }
    }
  } by {
    traffic_cost_differs(before, after, demand, change)
    copy_count_differs(before, after, change)
  }
}

proof fn copy_count_differs(before: Region, after: Region, change: Change) {
  require change.fits(before), change.turns(before, after)

  claim copy_count(after) == copy_count(before) + copies_added(change.kind)

  // A move differs at two sites, so this goes by way of the copies between its steps.
  sites = range_list(0, before.tree.size())
  sum_differs_at(
    sites,
    change.site,
    site => copies_at(before, site),
    site => copies_at(if site == change.site { after } else { before }, site),
  )
  sum_differs_at(
    sites,
    change.anchor,
    site => copies_at(if site == change.site { after } else { before }, site),
    site => copies_at(after, site),
  )
}

proof fn traffic_cost_differs(before: Region, after: Region, demand: Demand, change: Change) {
  require change.fits(before), change.turns(before, after)

  claim traffic_cost(before, demand) - traffic_cost(after, demand)
    == saving_on_link(before.tree, demand, change)

  own_link_differs(before, after, demand, change)
  prove every link in 1..before.tree.size() {
    if link != max(change.site, change.anchor) {
      cost_on_link(before, demand, link) == cost_on_link(after, demand, link)
    }
  } by {
    other_link_is_same(before, after, demand, change, link)
  }

  sum_differs_at(
    range_list(1, before.tree.size()),
    max(change.site, change.anchor) - 1,
    link => cost_on_link(before, demand, link),
    link => cost_on_link(after, demand, link),
  )
}

proof fn other_link_is_same(
  before: Region,
  after: Region,
  demand: Demand,
  change: Change,
  link: Int,
) {
  require change.fits(before), change.turns(before, after)
  require 0 < link < before.tree.size(), link != max(change.site, change.anchor)

  claim cost_on_link(before, demand, link) == cost_on_link(after, demand, link)

  // Both ends of the change's link are on the same side of this one, and one of them keeps a copy.
  prove before.tree.is_under(change.site, link) == before.tree.is_under(change.anchor, link)
  prove after.has(if change.kind == :move { change.site } else { change.anchor })
  prove has_copy_below(before, link) == has_copy_below(after, link)
  prove has_copy_above(before, link) == has_copy_above(after, link)
}

proof fn own_link_differs(before: Region, after: Region, demand: Demand, change: Change) {
  require change.fits(before), change.turns(before, after)

  spec link = max(change.site, change.anchor)

  claim cost_on_link(before, demand, link) - cost_on_link(after, demand, link)
    == saving_on_link(before.tree, demand, change)

  match change.kind {
    :expand => {
      all_on_one_side(before, change.site, change.anchor)
      on_both_sides(after, change.site, change.anchor)
    }
    :contract => {
      on_both_sides(before, change.site, change.anchor)
      all_on_one_side(after, change.site, change.anchor)
    }
    :move => {
      all_on_one_side(before, change.site, change.anchor)
      all_on_one_side(after, change.anchor, change.site)
    }
  }
}

proof fn on_both_sides(region: Region, a: Site, b: Site) {
  require region.tree.has_link(a, b), region.has(a), region.has(b)

  claim has_copy_below(region, max(a, b)) and has_copy_above(region, max(a, b))
}

// A connected region can't go round a link.
proof fn all_on_one_side(region: Region, outside: Site, inside: Site) {
  require region.can_add(outside, inside)

  spec link = max(outside, inside)

  claim has_copy_below(region, link) == (inside > outside)
  claim has_copy_above(region, link) == (inside < outside)

  prove every site in region.sites { region.tree.is_under(site, link) == (inside > outside) } by {
    is_on_inner_side(region, outside, inside, site)
  }
}

proof fn is_on_inner_side(region: Region, outside: Site, inside: Site, site: Site) {
  require region.can_add(outside, inside), region.has(site)
  decreases site

  claim region.tree.is_under(site, max(outside, inside)) == (inside > outside)

  if site > inside {
    is_on_inner_side(region, outside, inside, region.tree.parent(site))
  }
}

// No request crosses a link twice, and no site has two copies.
pub proof fn cost_fits(region: Region, demand: Demand, rent: Int) {
  require demand.is_within(region.tree), can_be_charged(demand.total, rent, region.tree)

  claim 0 <= cost(region, demand, rent) <= Int.max_value()

  traffic_cost_fits(region, demand)
  prove 0 <= copy_count(region) <= region.tree.size()
}

proof fn traffic_cost_fits(region: Region, demand: Demand) {
  require demand.is_within(region.tree)

  claim 0 <= traffic_cost(region, demand) <= demand.total * region.tree.total_cost()

  tree = region.tree
  prove every link in 1..tree.size() {
    0 <= cost_on_link(region, demand, link) <= demand.total * tree.cost_of(link)
  } by {
    part_is_within_whole(tree, demand.reads, link)
    part_is_within_whole(tree, demand.writes, link)
  }

  prove range_list(1, tree.size()).sum(link => demand.total * tree.cost_of(link))
    == demand.total * tree.total_cost()
}

proof fn saving_fits(tree: Tree, demand: Demand, rent: Int, change: Change) {
  require demand.is_within(tree), can_be_charged(demand.total, rent, tree)

  spec room = Int.max_value() - rent

  claim -room <= saving_on_link(tree, demand, change) <= room

  if tree.has_link(change.site, change.anchor) {
    link = max(change.site, change.anchor)
    part_is_within_whole(tree, demand.reads, link)
    part_is_within_whole(tree, demand.writes, link)
    link_is_within_total(tree, link)
    prove demand.total * tree.link_cost(link) <= room
  }
}

pub proof fn only_rent_is_saved_when_idle(tree: Tree, demand: Demand, rent: Int) {
  require demand.is_within(tree), demand.total == 0

  // `rent_saved` is ordinary code, so an importer's release has to know that the rent fits an Int.
  require 0 <= rent <= Int.max_value()

  claim every change: Change {
    saving_of(tree, demand, rent, change) == rent_saved(change.kind, rent)
  }

  prove every change: Change { saving_on_link(tree, demand, change) == 0 } by {
    // Neither side of the link has any reads.
    part_is_within_whole(tree, demand.reads, max(change.site, change.anchor))

    // Nor any writes.
    part_is_within_whole(tree, demand.writes, max(change.site, change.anchor))
  }
}

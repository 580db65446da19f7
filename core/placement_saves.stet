// What a save holds of one object, and the checks that restoring it makes.

part of placement

// This leaves out the tree, which all of a network's placements share. A save in an earlier form
// lacks some of the fields that have defaults.
pub data SavedPlacement {
  copies: List<Site>,
  reads: Tally,
  writes: Tally,
  pending: List<Change>,
  size: Int = 0,
  rent: Int = 0,
  credits: List<Credit> = [],
  pins: List<Site> = [],
}

pub fn Placement.save(self) -> SavedPlacement {
  claim @is_saved_as(result)

  SavedPlacement {
    copies: @region.sites.keys(),
    reads: @demand.reads,
    writes: @demand.writes,
    pending: @pending.map(change => change),
    size: @terms.size,
    rent: @terms.rent,
    credits: @credits.save(),
    pins: @region.pins.keys(),
  }
}

// Returns none unless some placement on this tree would be saved as this.
pub fn Placement.restore(tree: Frozen<Tree>, total_cost: Int, saved: SavedPlacement) -> Placement? {
  proved require total_cost == tree.total_cost()

  claim if result is some(placement) {
    identical(placement.region.tree, tree) and placement.is_saved_as(saved)
  }

  claim every original: Placement {
    if identical(original.region.tree, tree) and original.is_saved_as(saved) { result is not none }
  }

  if saved.copies.any(site => site >= tree.size()) { return none }
  var region = try Region.of(tree, saved.copies)
  for at, site in saved.pins {
    invariant identical(region.tree, tree) and every other: Site {
      region.has(other) == saved.copies.has(other)
        and region.is_pinned(other) == saved.pins[..at].has(other)
    }

    if not region.has(site) { return none }
    region.pin(site)
  }

  prove every original: Placement {
    if identical(original.region.tree, tree) and original.is_saved_as(saved) {
      every change: Change { change.fits(region) == change.fits(original.region) }
    }
  } by {
    if identical(original.region.tree, tree) and original.is_saved_as(saved) {
      same_changes_fit(region, original.region)
    }
  }

  request_limit = most_requests(tree, total_cost, 0)
  demand = try Demand.of(tree, saved.reads, saved.writes, request_limit)
  if not 0 <= saved.size <= request_limit { return none }
  if not 0 <= saved.rent <= most_rent(tree, total_cost, demand.total) { return none }
  if not are_safe(saved.pending, region) { return none }
  terms = Terms { size: saved.size, rent: saved.rent }
  credits = try Credits.restore(region, saved.credits)

  // A save doesn't say whether the size was just lowered, so any credit may be above its price. If
  // none is, this only costs the pricing of one idle period.
  may_have_excess_credit = not saved.credits.is_empty()
  Placement {
    region,
    terms,
    demand,
    credits,
    pending: Deque.of(saved.pending),
    may_have_excess_credit,
  }
}

pub spec fn Placement.is_saved_as(self, saved: SavedPlacement) -> Bool {
  (every site: Site { @region.has(site) == saved.copies.has(site) })
    and (every site: Site { @region.is_pinned(site) == saved.pins.has(site) })
    and identical(@demand.reads, saved.reads)
    and identical(@demand.writes, saved.writes)
    and @pending.items() == saved.pending
    and @terms == Terms { size: saved.size, rent: saved.rent }
    and @credits.are_listed_in(saved.credits)
}

// Lists the changes that matter in a period, with their savings. A change matters if it saves
// something or has credit.
//
// Every contraction is tried, since the copies alone tell where the ends are. But a copy at a hub
// may have thousands of neighbors, so which expansions and moves are tried depends on the period:
// - With no requests, none of them saves anything, so it's just those with credit.
// - At a hub, with few requests, it's those with credit and those that go toward a request.
// - Otherwise it's all of them, which is then the quickest way.

import ./cost { Change, Traffic, rent_saved }
import ./period { Period }
import ./region { Region }
import ./tree { Site }

pub data Proposal { change: Change, saving: Int }

pub spec fn changes_in(proposals: [Proposal]) -> [Change] { proposals.map(each => each.change) }

// Whether each change fits the region, and shows what it would save.
pub spec fn are_priced(proposals: [Proposal], period: Period) -> Bool {
  every each in proposals {
    each.change.fits(period.region) and each.saving == period.saving(each.change)
  }
}

// Whether the list is priced, and has every change that saves something or has credit.
pub spec fn has_all_that_matter(proposals: [Proposal], period: Period) -> Bool {
  opaque

  are_priced(proposals, period) and every change: Change {
    if change.fits(period.region)
        and (period.saving(change) > 0 or period.credits.amount(change) > 0) {
      proposals.any(each => each.change == change)
    }
  }
}

// A change may be listed more than once, and the order means nothing.
pub fn changes_that_matter(period: Period) -> List<Proposal> {
  proved require period.is_valid()

  claim has_all_that_matter(result, period)

  if period.demand.total == 0 { savings_when_idle(period) } else { savings_with_requests(period) }
}

fn savings_when_idle(period: Period) -> List<Proposal> {
  proved require period.is_valid(), period.demand.total == 0

  claim has_all_that_matter(result, period)

  proof cost.only_rent_is_saved_when_idle(period.region.tree, period.demand, period.terms.rent)
  (contractions(period.region) + new_copies_with_credit(period)).map(change => Proposal {
    change,
    saving: rent_saved(change.kind, period.terms.rent),
  })
}

fn savings_with_requests(period: Period) -> List<Proposal> {
  proved require period.is_valid()

  claim has_all_that_matter(result, period)

  traffic = Traffic.of(period.region.tree, period.demand, period.terms.rent)
  changes_to_try(period, traffic)
    .map(change => Proposal { change, saving: traffic.saving(change) })
    .filter(each => each.saving > 0 or period.credits.amount(each.change) > 0)
}

fn changes_to_try(period: Period, traffic: Traffic) -> List<Change> {
  proved require period.is_valid()
  proved require traffic.is_of(period.region.tree, period.demand, period.terms.rent)

  claim every change in result { change.fits(period.region) }
  claim every change: Change {
    if change.fits(period.region)
        and (period.saving(change) > 0 or period.credits.amount(change) > 0) {
      result.has(change)
    }
  }

  region = period.region
  new_copies = if has_hub(region) and traffic.subtrees_with_requests() is :listed(sites) {
    with_moves(region, expansions_toward(region, sites)) + new_copies_with_credit(period)
  } else {
    with_moves(region, every_expansion(region))
  }

  new_copies + contractions(region)
}

// This never visits a site that has no copy.
fn contractions(region: Region) -> List<Change> {
  claim every change: Change {
    result.has(change) == (change.fits(region) and change.kind == :contract)
  }

  var drops = region.ends().map((site, anchor) => Change { kind: :contract, site, anchor })
  drops.retain(change => not region.is_pinned(change.site))
  drops
}

// Returns the expansions and moves that have credit.
fn new_copies_with_credit(period: Period) -> List<Change> {
  claim every change: Change {
    result.has(change) == (change.kind != :contract and period.credits.amount(change) > 0)
  }

  period.credits.list().map(each => each.change).filter(change => change.kind != :contract)
}

// Whether the copies have more than a few neighbors each.
fn has_hub(region: Region) -> Bool {
  var room = 4 * region.sites.size
  for holder in region.sites {
    room -= region.tree.neighbors(holder).size
    if room < 0 { return true }
  }

  false
}

// This visits all of each copy's neighbors.
pub fn every_expansion(region: Region) -> List<Change> {
  claim every change: Change {
    result.has(change) == (change.fits(region) and change.kind == :expand)
  }

  var expansions = List<Change>()
  for anchor in region.sites {
    invariant every change: Change {
      expansions.has(change)
        == (change.fits(region) and change.kind == :expand and not _rest.has(change.anchor))
    }

    spec earlier = expansions
    neighbors = region.tree.neighbors(anchor)
    for at, site in neighbors {
      invariant every change: Change {
        expansions.has(change)
          == (earlier.has(change)
            or (change.fits(region)
              and change.kind == :expand
              and change.anchor == anchor
              and neighbors[..at].has(change.site)))
      }

      if not region.has(site) { expansions.push(Change { kind: :expand, site, anchor }) }
    }
  }

  expansions
}

// Returns the expansions that go down to one of these sites, or up from the topmost copy. This
// never visits a copy's other neighbors.
fn expansions_toward(region: Region, sites: [Site]) -> List<Change> {
  proved require every site in sites { site < region.tree.size() }

  claim every change: Change {
    result.has(change)
      == (change.fits(region)
        and change.kind == :expand
        and (change.site < change.anchor or sites.has(change.site)))
  }

  tree = region.tree
  down = sites.map(site => Change { kind: :expand, site, anchor: tree.parent(site) })
  up = region.sites.keys()
    .map(anchor => Change { kind: :expand, site: tree.parent(anchor), anchor })
  (down + up).filter(each => region.has(each.anchor) and not region.has(each.site))
}

// A lone copy that isn't pinned can also move wherever it can expand.
fn with_moves(region: Region, take expansions: List<Change>) -> List<Change> {
  proved require every each in expansions { each.fits(region) and each.kind == :expand }

  claim every change: Change {
    result.has(change)
      == (change.fits(region)
        and change.kind != :contract
        and (old expansions).has(Change { ..change, kind: :expand }))
  }

  Change { anchor, .. } = expansions.first() else return []
  if region.is_pinned(anchor) or not region.has_only(anchor) { return expansions }

  moves = expansions.map(each => Change { ..each, kind: :move })
  expansions + moves
}

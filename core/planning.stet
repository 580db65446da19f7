// Tests each edge of a region against a period's demand, and chooses the changes to make.

import ./cost { Change, Kind, Traffic, cost, cost_fits, saving_is_exact, saving_on_link }
import ./demand { Demand }
import ./region { Region }
import ./tree { Site }

pub data Proposal { change: Change, saving: Int }

// Returns expansions and then contractions, each with the largest saving first. A lone copy moves
// instead if that saves more than expanding.
pub fn propose(region: Region, demand: Demand) -> List<Proposal> {
  proved require demand.is_within(region.tree)

  claim is_good_plan(result, region, demand)

  prove every change: Change {
    change.saves(saving_on_link(region.tree, demand, change), region.tree, demand)
  } by {
    saving_is_exact(region.tree, demand, change)
  }

  // A move is ranked among the expansions, and is only kept if it comes first. It then beats them
  // all together: the writes from its side outnumber the reads from the rest, so no expansion in
  // another direction saves anything.
  var candidates = gainful_changes(region, demand)
  candidates.sort_by(each => {
    Change { kind, site, .. } = each.change
    (kind == :contract, -each.saving, kind == :move, site)
  })

  without_conflicts(candidates)
}

pub spec fn is_good_plan(proposals: [Proposal], region: Region, demand: Demand) -> Bool {
  can_all_be_made(changes_in(proposals), region)
    and all_save(proposals, region, demand)
    and if proposals.first() is some(first) {
      is_best_start(first.change.kind, first.saving, region, demand)
    } else {
      nothing_saves(region, demand)
    }
}

// If the copy is a lone one, no change would save more than its plan's first. If that's a move,
// every expansion would save less.
pub spec fn is_best_start(kind: Kind, saving: Int, region: Region, demand: Demand) -> Bool {
  every change: Change {
    every after: Region {
      if region.is_lone(change.anchor) and change.fits(region) and change.turns(region, after) {
        other_saving = cost(region, demand) - cost(after, demand)
        if kind == :move and change.kind == :expand {
          other_saving < saving
        } else {
          other_saving <= saving
        }
      }
    }
  }
}

// Each change lowers the cost by just what it predicts, whichever of the others have been made.
spec fn all_save(proposals: [Proposal], region: Region, demand: Demand) -> Bool {
  every each in proposals {
    each.saving > 0 and each.change.saves(each.saving, region.tree, demand)
  }
}

pub spec fn nothing_saves(region: Region, demand: Demand) -> Bool {
  every change: Change {
    every after: Region {
      if change.fits(region) and change.turns(region, after) {
        cost(after, demand) >= cost(region, demand)
      }
    }
  }
}

// A period with no requests costs nothing, wherever the copies are.
pub proof fn nothing_saves_when_idle(region: Region, demand: Demand) {
  require demand.is_within(region.tree), demand.total == 0

  claim nothing_saves(region, demand)

  prove every other: Region {
    if identical(other.tree, region.tree) { cost(other, demand) == 0 }
  } by {
    cost_fits(other, demand)
  }
}

// Whether the changes can be made in any order, with any of them left out.
pub spec fn can_all_be_made(changes: [Change], region: Region) -> Bool {
  (every change in changes { change.fits(region) }) and are_independent(changes)
}

// Tests `can_all_be_made` for changes that came from outside. It visits each change and each copy,
// and never a site's neighbors, of which a hub may have thousands.
pub fn are_safe(changes: [Change], region: Region) -> Bool {
  claim result == can_all_be_made(changes, region)

  var anchor_of = Map<Site, Site>()
  for at, change in changes {
    invariant every each in changes[..at] { anchor_of.get(each.site) == each.anchor }
    invariant every site, _ in anchor_of { changes[..at].any(each => each.site == site) }
    invariant changes[..at].all_distinct(each => each.site)

    if anchor_of.has(change.site) { return false }
    anchor_of[change.site] = change.anchor
  }

  for change in changes {
    Change { kind, site, anchor } = change
    if not region.tree.are_neighbors(site, anchor) { return false }
    if not region.has(anchor) or anchor_of.has(anchor) { return false }
    if region.has(site) != (kind == :contract) { return false }
    if kind == :move and (changes.size > 1 or region.sites.any(other => other != anchor)) {
      return false
    }
  }

  // A copy that's to be dropped may only be linked to its anchor.
  for site in region.sites {
    parent = region.tree.parent(site)
    if site == 0 or not region.has(parent) { continue }
    if anchor_of.get(site) is some(anchor) and anchor != parent { return false }
    if anchor_of.get(parent) is some(anchor) and anchor != site { return false }
  }

  true
}

// No change touches a site that another relies on, and a move is alone.
spec fn are_independent(changes: [Change]) -> Bool {
  every i, a in changes {
    every j, b in changes {
      if i != j { a.kind != :move and a.site != b.site and a.site != b.anchor }
    }
  }
}

pub spec fn changes_in(proposals: [Proposal]) -> [Change] { proposals.map(each => each.change) }

// Returns every change that fits the region and saves something.
fn gainful_changes(region: Region, demand: Demand) -> List<Proposal> {
  proved require demand.is_within(region.tree)

  claim every each in result {
    each.change.fits(region)
      and each.saving > 0
      and each.saving == saving_on_link(region.tree, demand, each.change)
  }

  claim every change: Change {
    if change.fits(region) and saving_on_link(region.tree, demand, change) > 0 {
      result.any(each => each.change == change)
    }
  }

  traffic = Traffic.of(region.tree, demand)
  possible_changes(region)
    .map(change => Proposal { change, saving: traffic.saving(change) })
    .filter(proposal => proposal.saving > 0)
}

fn possible_changes(region: Region) -> List<Change> {
  claim every change: Change { result.has(change) == change.fits(region) }

  var changes = contractions(region)
  for holder in region.sites {
    invariant every change: Change {
      changes.has(change)
        == (change.fits(region) and (change.kind == :contract or not _rest.has(change.anchor)))
    }

    changes.append(changes_from(region, holder))
  }

  changes
}

fn contractions(region: Region) -> List<Change> {
  claim every change: Change {
    result.has(change) == (change.fits(region) and change.kind == :contract)
  }

  region.ends().map((site, anchor) => Change { kind: :contract, site, anchor })
}

// Returns the expansions and moves that would copy from `holder`.
fn changes_from(region: Region, holder: Site) -> List<Change> {
  require region.has(holder)

  claim every change: Change {
    result.has(change)
      == (change.fits(region) and change.kind != :contract and change.anchor == holder)
  }

  outside = region.tree.neighbors(holder).filter(site => not region.has(site))
  var changes = outside.map(site => Change { kind: :expand, site, anchor: holder })
  if region.sites.all(site => site == holder) {
    changes.append(outside.map(site => Change { kind: :move, site, anchor: holder }))
  }

  changes
}

// Keeps each candidate that doesn't conflict with one that was kept before it. For example, each of
// two copies may be worth dropping, but only while the other stays.
fn without_conflicts(candidates: [Proposal]) -> List<Proposal> {
  claim are_independent(changes_in(result))
  claim every proposal in result { candidates.has(proposal) }
  claim result.first() == candidates.first()

  var kept = List<Proposal>(), changed = Set<Site>(), anchors = Set<Site>()
  for at, candidate in candidates {
    // The two sets have all that a new change could conflict with.
    invariant every each in kept {
      candidates.has(each)
        and each.change.kind != :move
        and changed.has(each.change.site)
        and anchors.has(each.change.anchor)
    }

    invariant if kept.is_empty() { at == 0 and changed.is_empty() and anchors.is_empty() }
    invariant kept.is_empty() or kept.first() == candidates.first()

    Change { kind, site, anchor } = candidate.change
    if kind == :move {
      if kept.is_empty() { return [candidate] }
    } else if not (changed.has(site) or changed.has(anchor) or anchors.has(site)) {
      kept.push(candidate)
      _ = changed.add(site)
      _ = anchors.add(anchor)
    }
  }

  kept
}

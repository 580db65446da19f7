// Tests each edge of a region against a period's demand, and chooses the changes to make.

import ./cost { Change, Traffic, rent_saved, saving_of }
import ./credit { Credits, next_credit, price, price_of }
import ./demand { Demand }
import ./region { Region }
import ./terms { Terms, can_be_charged }
import ./tree { Site }

pub data Proposal { change: Change, saving: Int }

// Adds what each change would have saved in a period to its credit, and returns the period's plan.
pub fn propose(
  region: Region,
  demand: Demand,
  terms: Terms,
  edit credits: Credits,
) -> List<Proposal> {
  proved require demand.is_within(region.tree), terms.allow(demand.total, region.tree)
  proved require credits.fit(region)

  claim can_all_be_made(changes_in(result), region)
  claim are_priced(result, region, demand, terms.rent) and every each in result { each.saving > 0 }

  // These take time for sites that an idle object has nothing to do with.
  claim if demand.total == 0 { Traffic.of never called and changes_from never called }

  priced = if demand.total == 0 {
    idle_savings(region, terms.rent, credits)
  } else {
    busy_savings(region, demand, terms.rent, credits)
  }

  credits = credited(region, terms.size, credits, priced)
  choose(priced.filter(each => {
    each.saving > 0 and credits.amount(each.change) == price(region.tree, terms.size, each.change)
  }))
}

// Returns the credits after these savings. A change that isn't listed has none.
fn credited(region: Region, size: Int, before: Credits, priced: [Proposal]) -> Credits {
  var after = Credits.new()
  for each in priced {
    Proposal { change, saving } = each
    amount = next_credit(before.amount(change), saving, price(region.tree, size, change))
    if amount > 0 { after.put(proof_only(region), change, amount) }
  }

  after
}

// Returns expansions and then contractions, each with the largest saving first. A lone copy moves
// instead if that saves more than all of its expansions together.
fn choose(due: [Proposal]) -> List<Proposal> {
  proved require every each in due { each.saving > 0 }

  var candidates = due.filter(each => each.change.kind != :move)
  candidates.sort_by(each => (each.change.kind == :contract, -each.saving, each.change.site))
  plan = without_conflicts(candidates)

  // Only a lone copy can move, and it has no contractions.
  move = due.filter(each => each.change.kind == :move).max_by(each => each.saving) else return plan
  if exceeds_total(move.saving, plan) { [move] } else { plan }
}

fn exceeds_total(saving: Int, proposals: [Proposal]) -> Bool {
  proved require saving > 0, every each in proposals { each.saving > 0 }

  claim result == (saving > proposals.sum(each => each.saving))

  var margin = saving
  for each in proposals {
    if each.saving >= margin { return false }
    margin -= each.saving
  }

  true
}

// Whether each change fits the region, and shows what it would save.
pub spec fn are_priced(proposals: [Proposal], region: Region, demand: Demand, rent: Int) -> Bool {
  every each in proposals {
    each.change.fits(region) and each.saving == saving_of(region.tree, demand, rent, each.change)
  }
}

// Whether the changes can be made in any order, with any of them left out.
pub spec fn can_all_be_made(changes: [Change], region: Region) -> Bool {
  (every change in changes { change.fits(region) }) and are_independent(changes)
}

// Tests `can_all_be_made` for changes that came from outside. It visits each change and each copy,
// and never a site's neighbors, of which a hub may have thousands.
pub fn are_safe(changes: [Change], region: Region) -> Bool {
  claim result == can_all_be_made(changes, region)

  var anchor_of = Map<Site, Site>()
  for at, change in changes {
    invariant every each in changes[..at] { anchor_of.get(each.site) == each.anchor }
    invariant every site, _ in anchor_of { changes[..at].any(each => each.site == site) }
    invariant changes[..at].all_distinct(each => each.site)

    if anchor_of.has(change.site) { return false }
    anchor_of[change.site] = change.anchor
  }

  for change in changes {
    Change { kind, site, anchor } = change
    if not region.tree.are_neighbors(site, anchor) { return false }
    if not region.has(anchor) or anchor_of.has(anchor) { return false }
    if region.has(site) != (kind == :contract) { return false }
    if kind == :move and (changes.size > 1 or region.sites.any(other => other != anchor)) {
      return false
    }
  }

  // A copy that's to be dropped may only be linked to its anchor.
  for site in region.sites {
    parent = region.tree.parent(site)
    if site == 0 or not region.has(parent) { continue }
    if anchor_of.get(site) is some(anchor) and anchor != parent { return false }
    if anchor_of.get(parent) is some(anchor) and anchor != site { return false }
  }

  true
}

// No change touches a site that another relies on, and a move is alone.
spec fn are_independent(changes: [Change]) -> Bool {
  every i, a in changes {
    every j, b in changes {
      if i != j { a.kind != :move and a.site != b.site and a.site != b.anchor }
    }
  }
}

pub spec fn changes_in(proposals: [Proposal]) -> [Change] { proposals.map(each => each.change) }

// Returns every change that fits the region, and either saves something or has credit.
fn busy_savings(region: Region, demand: Demand, rent: Int, credits: Credits) -> List<Proposal> {
  proved require demand.is_within(region.tree), can_be_charged(demand.total, rent, region.tree)

  claim are_priced(result, region, demand, rent)

  traffic = Traffic.of(region.tree, demand, rent)
  possible_changes(region)
    .map(change => Proposal { change, saving: traffic.saving(change) })
    .filter(each => each.saving > 0 or credits.amount(each.change) > 0)
}

// With no requests, only a contraction can save anything, so any other matters only if it has
// credit.
fn idle_savings(region: Region, rent: Int, credits: Credits) -> List<Proposal> {
  proved require rent >= 0

  others = credits.list().map(each => each.change).filter(change => change.kind != :contract)
  (contractions(region) + others).map(change => Proposal {
    change,
    saving: rent_saved(change.kind, rent),
  })
}

fn possible_changes(region: Region) -> List<Change> {
  claim every change: Change { result.has(change) == change.fits(region) }

  var changes = contractions(region)
  for holder in region.sites {
    invariant every change: Change {
      changes.has(change)
        == (change.fits(region) and (change.kind == :contract or not _rest.has(change.anchor)))
    }

    changes.append(changes_from(region, holder))
  }

  changes
}

fn contractions(region: Region) -> List<Change> {
  claim every change: Change {
    result.has(change) == (change.fits(region) and change.kind == :contract)
  }

  region.ends().map((site, anchor) => Change { kind: :contract, site, anchor })
}

// Returns the expansions and moves that would copy from `holder`.
fn changes_from(region: Region, holder: Site) -> List<Change> {
  require region.has(holder)

  claim every change: Change {
    result.has(change)
      == (change.fits(region) and change.kind != :contract and change.anchor == holder)
  }

  outside = region.tree.neighbors(holder).filter(site => not region.has(site))
  var changes = outside.map(site => Change { kind: :expand, site, anchor: holder })
  if region.sites.all(site => site == holder) {
    changes.append(outside.map(site => Change { kind: :move, site, anchor: holder }))
  }

  changes
}

// Keeps each candidate that doesn't conflict with one that was kept before it. For example, each of
// two copies may be worth dropping, but only while the other stays, and not if it's to be copied.
fn without_conflicts(candidates: [Proposal]) -> List<Proposal> {
  proved require every each in candidates { each.change.kind != :move }

  claim are_independent(changes_in(result))
  claim every proposal in result { candidates.has(proposal) }
  claim result.first() == candidates.first()

  var kept = List<Proposal>(), changed = Set<Site>(), anchors = Set<Site>()
  for at, candidate in candidates {
    // The two sets have all that a new change could conflict with.
    invariant every each in kept {
      candidates.has(each) and changed.has(each.change.site) and anchors.has(each.change.anchor)
    }

    invariant if kept.is_empty() { at == 0 and changed.is_empty() and anchors.is_empty() }
    invariant kept.is_empty() or kept.first() == candidates.first()

    Change { site, anchor, .. } = candidate.change
    if changed.has(site) or changed.has(anchor) or anchors.has(site) { continue }
    kept.push(candidate)
    _ = changed.add(site)
    _ = anchors.add(anchor)
  }

  kept
}

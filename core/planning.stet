// Tests each edge of a region against a period's demand, and chooses the changes to make.

part planning_proof

import ./cost { Change, Traffic, rent_saved }
import ./credit { Credits, next_credit, price }
import ./period { Period }
import ./region { Region }
import ./safety { are_independent, can_all_be_made }
import ./tree { Site }

pub data Proposal { change: Change, saving: Int }

// Returns the plan for a period, and the credits that it leaves.
pub fn propose(period: Period) -> (List<Proposal>, Credits) {
  proved require period.is_valid()

  claim are_priced(result.0, period) and can_all_be_made(changes_in(result.0), period.region)
  claim period.calls_for(changes_in(result.0)) and period.leaves(result.1)

  // These take time for sites that an idle object has nothing to do with.
  claim if period.demand.total == 0 { Traffic.of never called and changes_at never called }

  priced = if period.demand.total == 0 { idle_savings(period) } else { busy_savings(period) }
  (due, credits) = earn_credit(period, priced)
  (choose(proof_only(period), due), credits)
}

// Adds each saving to its change's credit. Returns the changes that are then due, and the credits.
fn earn_credit(period: Period, priced: [Proposal]) -> (List<Proposal>, Credits) {
  proved require period.is_valid(), has_all_that_matter(priced, period)

  claim is_all_that_is_due(result.0, period) and period.leaves(result.1)

  var due = List<Proposal>(), credits = Credits.new()
  for at, each in priced {
    invariant credits.fit(period.region) and are_due(due, period)
    invariant every done in priced[..at] {
      if period.is_due(done.change) { due.has(done) }
    }

    invariant every other: Change {
      credits.amount(other)
        == if priced[..at].any(done => done.change == other) { period.credit(other) } else { 0 }
    }

    Proposal { change, saving } = each
    full_price = price(period.region.tree, period.terms.size, change)
    amount = next_credit(period.credits.amount(change), saving, full_price)
    if amount > 0 { credits.put(proof_only(period.region), change, amount) }
    if amount == full_price and saving > 0 { due.push(each) }
  }

  (due, credits)
}

// A lone copy moves if that saves more than all of its expansions together.
fn choose(period: ProofOnly<Period>, due: [Proposal]) -> List<Proposal> {
  proved require is_all_that_is_due(due, period)

  claim are_priced(result, period) and are_independent(changes_in(result))
  claim period.calls_for(changes_in(result))

  plan = plan_without_moves(period, due)
  move = due.filter(each => each.change.kind == :move).max_by(each => each.saving) else return plan

  // Only a lone copy can move, and it has no contractions.
  proof lone_plan_adds_up(plan, period, move.change.anchor)
  if exceeds_total(move.saving, plan) { [move] } else { plan }
}

// Returns expansions and then contractions, each with the largest saving first.
fn plan_without_moves(period: ProofOnly<Period>, due: [Proposal]) -> List<Proposal> {
  proved require is_all_that_is_due(due, period)

  claim is_plan_without_moves(result, period)

  var candidates = due.filter(each => each.change.kind != :move)
  candidates.sort_by(each => (each.change.kind == :contract, -each.saving, each.change.site))
  plan = without_conflicts(candidates)
  prove are_due(candidates, period)
  prove every change: Change {
    if period.is_due(change) and change.kind != :move {
      candidates.any(each => each.change == change)
    }
  }

  proof only_contractions_are_held_back(period, candidates, plan)
  plan
}

fn exceeds_total(saving: Int, proposals: [Proposal]) -> Bool {
  proved require saving > 0, every each in proposals { each.saving > 0 }

  claim result == (saving > proposals.sum(each => each.saving))

  var margin = saving
  for each in proposals {
    if each.saving >= margin { return false }
    margin -= each.saving
  }

  true
}

pub spec fn changes_in(proposals: [Proposal]) -> [Change] { proposals.map(each => each.change) }

// Returns every change that fits the region, and either saves something or has credit. Some may be
// listed more than once.
fn busy_savings(period: Period) -> List<Proposal> {
  proved require period.is_valid()

  claim has_all_that_matter(result, period)

  traffic = Traffic.of(period.region.tree, period.demand, period.terms.rent)
  changes_to_price(period, traffic)
    .map(change => Proposal { change, saving: traffic.saving(change) })
    .filter(each => each.saving > 0 or period.credits.amount(each.change) > 0)
}

// An expansion or a move only saves something if there are requests on its side. So at a hub, this
// looks toward those, and doesn't try every neighbor.
fn changes_to_price(period: Period, traffic: Traffic) -> List<Change> {
  proved require period.is_valid()
  proved require traffic.is_of(period.region.tree, period.demand, period.terms.rent)

  claim every change in result { change.fits(period.region) }
  claim every change: Change {
    if change.fits(period.region)
        and (period.saving(change) > 0 or period.credits.amount(change) > 0) {
      result.has(change)
    }
  }

  if has_hub(period.region) and traffic.busy_subtrees() is some(busy) {
    contractions_and_credited(period) + changes_toward(period.region, busy)
  } else {
    possible_changes(period.region)
  }
}

// With no requests, only a contraction can save anything, so any other change matters only if it
// has credit.
fn idle_savings(period: Period) -> List<Proposal> {
  proved require period.is_valid(), period.demand.total == 0

  claim has_all_that_matter(result, period)

  proof cost.only_rent_is_saved_when_idle(period.region.tree, period.demand, period.terms.rent)
  contractions_and_credited(period)
    .map(change => Proposal { change, saving: rent_saved(change.kind, period.terms.rent) })
}

fn contractions_and_credited(period: Period) -> List<Change> {
  proved require period.credits.fit(period.region)

  claim every change: Change {
    result.has(change)
      == (change.fits(period.region)
        and (change.kind == :contract or period.credits.amount(change) > 0))
  }

  others = period.credits.list().map(each => each.change).filter(change => change.kind != :contract)
  contractions(period.region) + others
}

// Whether the copies have more than a few neighbors each. If not, it's quickest to try them all.
fn has_hub(region: Region) -> Bool {
  var room = 4 * region.sites.size
  for holder in region.sites {
    room -= region.tree.neighbors(holder).size
    if room < 0 { return true }
  }

  false
}

// Returns the expansions and moves that go down to one of these sites, or up from the topmost copy.
// This never visits a copy's other neighbors.
fn changes_toward(region: Region, sites: [Site]) -> List<Change> {
  proved require every site in sites { site < region.tree.size() }

  claim every change: Change {
    result.has(change)
      == (change.fits(region)
        and change.kind != :contract
        and (change.site < change.anchor or sites.has(change.site)))
  }

  tree = region.tree
  down = sites.map(site => Change { kind: :expand, site, anchor: tree.parent(site) })
  up = region.sites.keys()
    .map(anchor => Change { kind: :expand, site: tree.parent(anchor), anchor })
  expansions = (down + up).filter(each => region.has(each.anchor) and not region.has(each.site))
  moves = expansions
    .filter(each => not region.is_pinned(each.anchor) and region.has_only(each.anchor))
    .map(each => Change { ..each, kind: :move })
  expansions + moves
}

// This never visits a site that has no copy.
fn contractions(region: Region) -> List<Change> {
  claim every change: Change {
    result.has(change) == (change.fits(region) and change.kind == :contract)
  }

  region.ends()
    .map((site, anchor) => Change { kind: :contract, site, anchor })
    .filter(change => not region.is_pinned(change.site))
}

fn possible_changes(region: Region) -> List<Change> {
  claim every change: Change { result.has(change) == change.fits(region) }

  var changes = List<Change>()
  for holder in region.sites {
    invariant every change: Change {
      changes.has(change) == (change.fits(region) and not _rest.has(holder_of(change)))
    }

    changes.append(changes_at(region, holder))
  }

  changes
}

// The copy at which a change is tested.
spec fn holder_of(change: Change) -> Site {
  if change.kind == :contract { change.site } else { change.anchor }
}

fn changes_at(region: Region, holder: Site) -> List<Change> {
  require region.has(holder)

  claim every change: Change {
    result.has(change) == (change.fits(region) and holder_of(change) == holder)
  }

  outside = region.tree.neighbors(holder).filter(site => not region.has(site))
  var changes = outside.map(site => Change { kind: :expand, site, anchor: holder })
  if region.is_pinned(holder) { return changes }

  if region.has_only(holder) {
    changes.append(outside.map(site => Change { kind: :move, site, anchor: holder }))
  }

  if region.sole_neighbor(holder) is some(anchor) {
    changes.push(Change { kind: :contract, site: holder, anchor })
  }

  changes
}

// Keeps each candidate that doesn't conflict with one that was kept before it. For example, each of
// two copies may be worth dropping, but only while the other stays, and not if it's to be copied.
fn without_conflicts(candidates: [Proposal]) -> List<Proposal> {
  proved require every each in candidates { each.change.kind != :move }

  claim are_independent(changes_in(result))
  claim every proposal in result { candidates.has(proposal) }
  claim result.first() == candidates.first()
  claim leaves_out_only_conflicts(result, candidates)

  var kept = List<Proposal>(), changed = Set<Site>(), anchors = Set<Site>()
  for at, candidate in candidates {
    // The two sets have all that a new change could conflict with.
    invariant every each in kept {
      candidates.has(each) and changed.has(each.change.site) and anchors.has(each.change.anchor)
    }

    invariant if kept.is_empty() { at == 0 and changed.is_empty() and anchors.is_empty() }
    invariant kept.is_empty() or kept.first() == candidates.first()
    invariant every each in kept { candidates[..at].has(each) }
    invariant every each in changed { kept.any(other => other.change.site == each) }
    invariant every each in anchors { kept.any(other => other.change.anchor == each) }
    invariant every done in 0..at {
      kept.has(candidates[done]) or is_held_back(candidates[done].change, candidates[..done], kept)
    }

    Change { site, anchor, .. } = candidate.change
    if changed.has(site) or changed.has(anchor) or anchors.has(site) { continue }
    kept.push(candidate)
    _ = changed.add(site)
    _ = anchors.add(anchor)
  }

  kept
}

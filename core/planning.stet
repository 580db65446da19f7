// Chooses a period's plan. listing.stet finds the changes that matter, earning.stet finds which of
// those are due, and this picks among them.

part planning_proof

import ./cost { Change, Traffic }
import ./credit { Credits }
import ./earning { are_due, earn_credit, is_all_that_is_due }
import ./listing { Proposal, are_priced, changes_in, changes_that_matter, every_expansion }
import ./period { Period }
import ./safety { are_independent, can_all_be_made }
import ./tree { Site }

// Returns the plan for a period, and the credits that it leaves.
pub fn propose(period: Period) -> (List<Proposal>, Credits) {
  proved require period.is_valid()

  claim are_priced(result.0, period) and can_all_be_made(changes_in(result.0), period.region)
  claim period.calls_for(changes_in(result.0)) and period.leaves(result.1)

  // These take time for sites that an idle object has nothing to do with.
  claim if period.demand.total == 0 { Traffic.of never called and every_expansion never called }

  (due, credits) = earn_credit(period, changes_that_matter(period))
  (choose(proof_only(period), due), credits)
}

// A lone copy moves if that saves more than all of its expansions together.
fn choose(period: ProofOnly<Period>, due: [Proposal]) -> List<Proposal> {
  proved require is_all_that_is_due(due, period)

  claim are_priced(result, period) and are_independent(changes_in(result))
  claim period.calls_for(changes_in(result))

  plan = plan_without_moves(period, due)
  move = due.filter(each => each.change.kind == :move).max_by(each => each.saving) else return plan

  // Only a lone copy can move, and it has no contractions.
  proof lone_plan_adds_up(plan, period, move.change.anchor)
  if exceeds_total(move.saving, plan) { [move] } else { plan }
}

// Returns expansions and then contractions, each with the largest saving first.
fn plan_without_moves(period: ProofOnly<Period>, due: [Proposal]) -> List<Proposal> {
  proved require is_all_that_is_due(due, period)

  claim is_plan_without_moves(result, period)

  var candidates = due.filter(each => each.change.kind != :move)
  candidates.sort_by(each => (each.change.kind == :contract, -each.saving, each.change.site))
  plan = without_conflicts(candidates)
  prove are_due(candidates, period)
  prove every change: Change {
    if period.is_due(change) and change.kind != :move {
      candidates.any(each => each.change == change)
    }
  }

  proof only_contractions_are_held_back(period, candidates, plan)
  plan
}

fn exceeds_total(saving: Int, proposals: [Proposal]) -> Bool {
  proved require saving > 0, every each in proposals { each.saving > 0 }

  claim result == (saving > proposals.sum(each => each.saving))

  var margin = saving
  for each in proposals {
    if each.saving >= margin { return false }
    margin -= each.saving
  }

  true
}

// Keeps each candidate that doesn't conflict with one that was kept before it. For example, each of
// two copies may be worth dropping, but only while the other stays, and not if it's to be copied.
fn without_conflicts(candidates: [Proposal]) -> List<Proposal> {
  proved require every each in candidates { each.change.kind != :move }

  claim are_independent(changes_in(result))
  claim every proposal in result { candidates.has(proposal) }
  claim result.first() == candidates.first()
  claim leaves_out_only_conflicts(result, candidates)

  var kept = List<Proposal>(), changed = Set<Site>(), anchors = Set<Site>()
  for at, candidate in candidates {
    // The two sets have all that a new change could conflict with.
    invariant every each in kept {
      candidates.has(each) and changed.has(each.change.site) and anchors.has(each.change.anchor)
    }

    invariant if kept.is_empty() { at == 0 and changed.is_empty() and anchors.is_empty() }
    invariant kept.is_empty() or kept.first() == candidates.first()
    invariant every each in kept { candidates[..at].has(each) }
    invariant every each in changed { kept.any(other => other.change.site == each) }
    invariant every each in anchors { kept.any(other => other.change.anchor == each) }
    invariant every done in 0..at {
      kept.has(candidates[done]) or is_held_back(candidates[done].change, candidates[..done], kept)
    }

    Change { site, anchor, .. } = candidate.change
    if changed.has(site) or changed.has(anchor) or anchors.has(site) { continue }
    kept.push(candidate)
    _ = changed.add(site)
    _ = anchors.add(anchor)
  }

  kept
}

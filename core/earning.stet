// Earns credit from a period's savings, and finds the changes that are then due.

import ./cost { Change }
import ./credit { Credits, next_credit, price }
import ./listing { Proposal, are_priced, has_all_that_matter }
import ./period { Period }

// Adds each saving to its change's credit. Returns the changes that are then due, and the credits.
pub fn earn_credit(period: Period, priced: [Proposal]) -> (List<Proposal>, Credits) {
  proved require period.is_valid(), has_all_that_matter(priced, period)

  claim is_all_that_is_due(result.0, period) and period.leaves(result.1)

  var due = List<Proposal>(), credits = Credits.new()
  for at, each in priced {
    invariant credits.fit(period.region) and are_due(due, period)
    invariant every done in priced[..at] {
      if period.is_due(done.change) { due.has(done) }
    }

    invariant every other: Change {
      credits.amount(other)
        == if priced[..at].any(done => done.change == other) { period.credit(other) } else { 0 }
    }

    Proposal { change, saving } = each
    full_price = price(period.region.tree, period.terms.size, change)
    amount = next_credit(period.credits.amount(change), saving, full_price)
    if amount > 0 { credits.put(proof_only(period.region), change, amount) }
    if amount == full_price and saving > 0 { due.push(each) }
  }

  (due, credits)
}

pub spec fn are_due(proposals: [Proposal], period: Period) -> Bool {
  are_priced(proposals, period)
    and every each in proposals { each.saving > 0 and period.is_due(each.change) }
}

pub spec fn is_all_that_is_due(proposals: [Proposal], period: Period) -> Bool {
  are_due(proposals, period) and every change: Change {
    if period.is_due(change) { proposals.any(each => each.change == change) }
  }
}

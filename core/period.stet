// One object's period, and the rules for the credit and the plan that it leaves, as vocabulary
// for claims.

import ./cost { Change, saving_of }
import ./credit { Credits, price_of }
import ./demand { Demand }
import ./region { Region }
import ./terms { Terms }
import ./tree { Site }

// These are as they stand when the period ends, before it's priced.
pub data Period { region: read Region, demand: read Demand, terms: Terms, credits: read Credits }

pub spec fn Period.is_valid(self) -> Bool {
  @demand.is_within(@region.tree)
    and @terms.allow(@demand.total, @region.tree)
    and @credits.fit(@region)
}

pub spec fn Period.saving(self, change: Change) -> Int {
  opaque

  saving_of(@region.tree, @demand, @terms.rent, change)
}

pub spec fn Period.price(self, change: Change) -> Int {
  price_of(@region.tree, @terms.size, change)
}

// A change's credit once the period has been priced.
pub spec fn Period.credit(self, change: Change) -> Int {
  if not change.fits(@region) { return 0 }
  min(max(@credits.amount(change) + @saving(change), 0), @price(change))
}

pub spec fn Period.leaves(self, credits: Credits) -> Bool {
  every change: Change { credits.amount(change) == @credit(change) }
}

pub spec fn Period.is_due(self, change: Change) -> Bool {
  opaque

  change.fits(@region) and @credit(change) == @price(change) and @saving(change) > 0
}

// Whether the plan is made of the due changes, apart from those that have to give way.
pub spec fn Period.calls_for(self, plan: [Change]) -> Bool {
  opaque

  (every change in plan { @is_due(change) })
    and (every change in plan {
      if change.kind == :move { @saving(change) > @saved_by_expanding(change.anchor) }
    })
    and every change: Change {
      if @is_due(change) {
        plan.first() is some(first)
          and (plan.has(change) or @gives_way(change, plan))
          and (change.kind != :expand or @saving(change) <= @saving(first))
      }
    }
}

spec fn Period.gives_way(self, change: Change, plan: [Change]) -> Bool {
  match change.kind {
    :expand => plan.any(other => other.kind == :move)
    // The other change copies from this site, or drops the other copy of a last pair.
    :contract => plan.any(other => other.anchor == change.site)
    :move => @saving(change) <= @saved_by_expanding(change.anchor)
      or plan.any(other => other.kind == :move and @saving(change) <= @saving(other))
  }
}

// What all of the due expansions from one copy save together.
pub spec fn Period.saved_by_expanding(self, anchor: Site) -> Int {
  opaque

  range_list(0, @region.tree.size()).sum(site => @saved_by_expanding_to(site, anchor))
}

pub spec fn Period.saved_by_expanding_to(self, site: Int, anchor: Site) -> Int {
  if not 0 <= site < @region.tree.size() { return 0 }
  change = Change { kind: :expand, site, anchor }
  if @is_due(change) { @saving(change) } else { 0 }
}

// With no requests and no rent, every change saves 0.
pub proof fn idle_period_changes_nothing(period: Period) {
  require period.is_valid(), period.demand.total == 0, period.terms.rent == 0
  require period.credits.are_within_prices(period.region.tree, period.terms.size)

  claim period.leaves(period.credits) and period.calls_for([])

  cost.only_rent_is_saved_when_idle(period.region.tree, period.demand, 0)
}

// Whether some run of the latest savings adds up to this much. The run may be empty.
pub spec fn was_earned(amount: Int, savings: [Int]) -> Bool {
  any start in 0..=savings.size { savings[start..].sum() >= amount }
}

// If a change's credit was earned in the periods so far, then so is its next, and the change isn't
// due until some run of the latest periods, this one included, has saved its price.
pub proof fn credit_is_earned(period: Period, change: Change, earlier: [Int]) {
  require was_earned(period.credits.amount(change), earlier)

  spec savings = earlier + [period.saving(change)]

  claim was_earned(period.credit(change), savings)
  claim if period.is_due(change) {
    any start in 0..savings.size { savings[start..].sum() >= period.price(change) }
  }

  // The run that earned the old credit goes on into this period.
  prove every start in 0..=earlier.size {
    savings[start..].sum() == earlier[start..].sum() + period.saving(change)
  }

  // A credit that's raised to 0 is earned by the empty run.
  prove savings[savings.size..].sum() == 0
}

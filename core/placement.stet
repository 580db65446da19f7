// One object: its copies and pins, its size and rent, this period's demand, the credit that each
// change has earned, and the changes that are still to be made.

part placement_actions, placement_proof, placement_saves

import ./cost { Change }
import ./credit { Credit, Credits }
import ./demand { Demand, Tally, report_adds_to_whole }
import ./listing { Proposal, are_priced, changes_in }
import ./period { Period, idle_period_changes_nothing }
import ./planning { propose }
import ./region { Region }
import ./safety { are_safe, can_all_be_made }
import ./terms { Terms, most_rent, most_requests }
import ./tree { Site, Tree }

// The region has only the copies that have been confirmed. A lower size leaves the credits alone
// until a period is priced, so until then `may_have_excess_credit` says that one may be above its
// price.
pub type Placement {
  pub readonly region: Region,
  pub readonly terms: Terms = Terms {},
  pub readonly demand: Demand,
  pub readonly credits: Credits = Credits.new(),
  pub readonly pending: Deque<Change>,
  may_have_excess_credit: Bool = false,
}
  claim can_all_be_made(@pending.items(), @region)
  claim @demand.is_within(@region.tree)
  claim @terms.allow(@demand.total, @region.tree)
  claim @credits.fit(@region)
  claim @may_have_excess_credit or @credits.are_within_prices(@region.tree, @terms.size)

pub fn Placement.new(take region: Region) -> Placement {
  claim identical(result.region, old region)
    and result.terms == Terms { size: 0, rent: 0 }
    and result.demand.is_empty()
    and result.credits.are_empty()
    and result.pending.is_empty()

  Placement { region, demand: Demand.new(), pending: Deque() }
}

pub fn Placement.set_terms(edit self, terms: Terms) {
  proved require terms.allow(@demand.total, @region.tree)

  claim @terms == terms and identical(@demand, old @demand)
  claim identical(@region, old @region) and identical(@pending, old @pending)
  claim identical(@credits, old @credits)

  if terms.size < @terms.size { @may_have_excess_credit = true }
  @terms = terms
}

// Takes the copy's drop out of the pending changes, which leaves just the copy of a move.
pub fn Placement.pin(edit self, site: Site) {
  proved require @region.has(site)

  claim @region.differs_only_in_pin(site, old @region) and @region.is_pinned(site)
  claim @actions_left() == (old self).actions_left().filter(action => action != :drop_at(site))
  claim @credits.are_kept_for(@region, old @credits)
  claim identical(@demand, old @demand) and @terms == old @terms
  claim if (old @region).is_pinned(site) { identical(self, old self) }

  if @region.is_pinned(site) { return }

  proof pin_takes_out_drop(@pending.items(), @region, site)
  @credits.forget_for_pin(@region, site)
  @region.pin(site)
  @pending.retain(change => change.site != site)

  // A move is alone in its plan, and is of the only copy, so that's the one that was pinned.
  if edit @pending.first() is some(change) and change.kind == :move { change.kind = :expand }
}

pub fn Placement.unpin(edit self, site: Site) { @region.unpin(site) }

pub fn Placement.report(edit self, site: Site, reads: Int, writes: Int) {
  proved require reads >= 0, writes >= 0, site < @region.tree.size()
  proved require @terms.allow(@demand.total + reads + writes, @region.tree)

  claim @demand.is_after_report(old @demand, site, reads, writes) and @terms == old @terms
  claim identical(@region, old @region) and identical(@pending, old @pending)
  claim identical(@credits, old @credits)

  @demand.add(site, reads, writes)
  proof report_adds_to_whole(@region.tree, old @demand.reads, @demand.reads, site)
  proof report_adds_to_whole(@region.tree, old @demand.writes, @demand.writes, site)
}

// Returns the changes that this period's demand calls for, and starts the next period. Changes that
// are still pending aren't withdrawn or added to, since the user may be in the middle of one.
pub fn Placement.end_period(edit self) -> List<Proposal> {
  claim identical(@region, old @region) and @terms == old @terms and @demand.is_empty()
  claim if (old @pending).is_empty() {
    are_priced(result, (old self).period())
      and @pending.items() == changes_in(result)
      and @follows((old self).period())
  } else {
    result.is_empty() and identical(@pending, old @pending) and identical(@credits, old @credits)
  }

  // An idle object with no rent takes no time, however many copies and credits it has.
  claim if (old @demand).total == 0 and @terms.rent == 0 and not old @may_have_excess_credit {
    propose never called
  }

  demand = replace(edit @demand, Demand.new())
  if not @pending.is_empty() { return [] }

  period = Period { region: @region, demand, terms: @terms, credits: @credits }
  if demand.total == 0 and @terms.rent == 0 and not @may_have_excess_credit {
    // Every change saves 0, and no credit is above its price.
    proof idle_period_changes_nothing(period)
    return []
  }

  (proposals, credits) = propose(period)
  @credits = credits
  @may_have_excess_credit = false
  for at, proposal in proposals {
    invariant @pending.items() == changes_in(proposals[..at])

    @pending.push_back(proposal.change)
  }

  proposals
}

pub spec fn Placement.period(self) -> Period {
  Period { region: @region, demand: @demand, terms: @terms, credits: @credits }
}

// Whether these are the credits that the period leaves, and the changes that it calls for.
pub spec fn Placement.follows(self, period: Period) -> Bool {
  period.leaves(@credits) and period.calls_for(@pending.items())
}

// All of the actions that are still to come, if each one is confirmed.
pub spec fn Placement.actions_left(self) -> [Action] { @pending.items().flat_map(needed_for) }

// Returns the one action that may be taken now.
pub fn Placement.next_action(self) -> Action? {
  claim (result is none) == @pending.is_empty()
  claim result == @actions_left().first()

  // A copy is made from a neighbor that has one.
  claim if result is some(:copy_to(site, from)) { @region.can_add(site, from) }

  // A drop leaves a confirmed copy next door, and doesn't cut any copies off from the rest.
  claim if result is some(:drop_at(site)) {
    any anchor in @region.sites { anchor != site and @region.can_remove(site, anchor) }
  }

  first_action(try @pending.first())
}

// Records that the next action has been taken.
pub fn Placement.confirm(edit self) {
  require not @pending.is_empty()

  claim @actions_left() == (old self).actions_left()[1..] and @terms == old @terms
  claim identical(@demand, old @demand) and identical(@region.tree, old @region.tree)
  claim @credits.are_kept_for(@region, old @credits) and identical(@region.pins, old @region.pins)
  claim every other: Site {
    @region.has(other) == match (old self).next_action() {
      some(:copy_to(site, _)) => (old @region).has(other) or other == site
      some(:drop_at(site)) => (old @region).has(other) and other != site
      none => false
    }
  }

  Change { kind, site, anchor } = @pending.pop_front() else never
  if kind == :contract {
    @credits.forget_for_drop(@region, site, anchor)
    @region.remove(site)
  } else {
    @credits.forget_for_copy(@region, site, anchor)
    @region.add(site)
  }

  proof rest_can_be_made((old @pending).items(), old @region, @region)

  // A move's drop isn't pending until here, when its replacement is known to exist.
  if kind == :move {
    @pending.push_front(Change { kind: :contract, site: anchor, anchor: site })
  }
}

// Records that the next action wasn't taken, and discards the rest of its change.
pub fn Placement.give_up(edit self) {
  require not @pending.is_empty()

  claim identical(@region, old @region) and identical(@demand, old @demand)
  claim @pending.items() == (old @pending).items()[1..] and @terms == old @terms
  claim identical(@credits, old @credits)
  claim (old self).actions_left() == needed_for((old @pending)[0]) + @actions_left()

  _ = @pending.pop_front()
}

// Grows, shrinks and moves the set of sites that hold each object in a tree network, to suit the
// reads and writes that each site sees.
//
// A Planner only decides. Its user reports the requests, makes the copies and drops that
// `next_step` asks for, and says how each one went.

pub module

must only panic explicitly

part copies_proof, copies_saves, copies_vocabulary

import bytes { Bytes }
import ./core/cost
import ./core/credit
import ./core/demand { Demand, can_be_priced }
import ./core/envelope
import ./core/listing { Proposal }
import ./core/network { Network, SavedNetwork, save_decides }
import ./core/placement { Placement, SavedPlacement, actions_of }
import ./core/region
import ./core/terms { Terms, can_be_charged, most_rent, most_requests }
import ./core/tree

pub type LinkCost = tree.LinkCost

pub type Tree = tree.Tree

pub type Region = region.Region

pub type Link = network.Link
pub type NetworkError = network.NetworkError

pub type Kind = cost.Kind
pub type Action = copy_to(site: Text, from: Text) | drop_at(site: Text)

// The period that proposed a step tells it apart from an earlier try at the same action.
pub data Step { object: Text, period: Int, action: Action }

// A move has two steps, a copy and then a drop, and the other kinds have one. The saving is how
// much less the period would have cost with this change, whichever of its plan's others are made.
pub data Change { kind: Kind, saving: Int, steps: List<Step> }

pub data Plan { object: Text, changes: List<Change> }

// What a change has saved toward its price. The change would give `site` a copy, or in a
// contraction drop that copy, and `neighbor` is the site with a copy at the other end of its link.
pub data Credit { kind: Kind, site: Text, neighbor: Text, amount: Int }

// An object is unfinished if it still has steps from an earlier period. It gets no new plan until
// each of those has been confirmed or given up.
pub data Review { plans: List<Plan>, unfinished: List<Text> }

pub type Problem =
  | unknown_site(Text)
  | unknown_object(Text)
  | repeated_object(Text)
  | has_steps_left(Text)
  | no_copies
  | not_connected
  | negative_count
  | too_many_requests(limit: Int)
  | negative_size
  | size_too_large(limit: Int)
  | negative_rent
  | rent_too_large(limit: Int)
  | not_next_step(Step)
  | no_copy_at(Text)
  | drop_is_next(Step)

Problem is Shown {
  fn text(self) -> Text {
    match self {
      :unknown_site(name) => "there's no site called {name}"
      :unknown_object(name) => "there's no object called {name}"
      :repeated_object(name) => "there's already an object called {name}"
      :has_steps_left(name) => "{name} still has steps to confirm or give up"
      :no_copies => "an object needs at least one copy"
      :not_connected => "every site between two of an object's copies needs a copy too"
      :negative_count => "a count of reads or writes can't be negative"
      :too_many_requests(limit) => "an object can't have more than {limit} requests in a period"
      :negative_size => "a size can't be negative"
      :size_too_large(limit) => "a size can't be more than {limit}"
      :negative_rent => "a rent can't be negative"
      :rent_too_large(limit) => "with this period's requests, the rent can't be more than {limit}"
      :not_next_step(step) => "that isn't the next step for {step.object}"
      :no_copy_at(site) => "there's no confirmed copy to pin at {site}"
      :drop_is_next(step) =>
        "that copy's drop is the next step for {step.object}, so confirm it or give it up first"
    }
  }
}

pub type Planner { network: Network, objects: Map<Text, Object>, period: Int = 1 }
  claim every _, object in @objects { identical(object.placement.region.tree, @network.tree) }
  claim @period >= 1 and every _, object in @objects { object.planned_in < @period }
  claim every pub method { identical(@network, old @network) }
  // No call brings back a step that's over, so a late answer can't be taken for a later step's.
  claim every pub method {
    every step: Step {
      if (old self).is_over(step) { @is_over(step) }
    }
  }
  // A next step may be under way, so nothing but its answer changes it or its object's copies.
  claim every pub method except [confirm, give_up] {
    every object: Text {
      if (old self).is_unfinished(object) {
        @has_same_copies(object, old self)
          and @steps_left(object).first() == (old self).steps_left(object).first()
      }
    }
  }
  // Only a pin can change the later steps.
  claim every pub method except [confirm, give_up, pin] {
    every object: Text {
      if (old self).is_unfinished(object) { @has_same_copies_and_steps(object, old self) }
    }
  }
  // Pins only come and go when the user asks, so an object starts with none.
  claim every pub method except [pin, unpin, remove] {
    every object: Text {
      every site: Text {
        @is_pinned(object, site) == (old self).is_pinned(object, site)
      }
    }
  }
  // Credit is only earned when a period ends.
  claim every pub method except [end_period] {
    every object: Text {
      every change: cost.Change {
        @credit_of(object, change) <= (old self).credit_of(object, change)
      }
    }
  }

// `planned_in` is the period that proposed the changes that are pending, if there are any.
data Object { placement: Placement, planned_in: Int = 0 }

// The links have to join all of the sites, with no cycles.
pub fn Planner.new(sites: [Text], links: [Link]) -> Planner fails NetworkError {
  claim if succeeds {
    identical(result.network, Network.new(sites, links)) and result.objects.is_empty()
  }

  Planner { network: Network.new(sites, links), objects: Map() }
}

// Starts to look after an object, whose copies already exist at these sites.
pub fn Planner.add(edit self, object: Str, sites: [Text]) fails Problem {
  claim succeeds == (not (old @objects).has(object) and @is_connected(sites))
  claim if fails { identical(self, old self) }
  claim @differs_only_in(object, old self)
  claim if succeeds {
    @objects.get(object) is some(added)
      and added.placement.demand.is_empty()
      and added.placement.terms == Terms { size: 0, rent: 0 }
      and added.placement.credits.are_empty()
      and added.placement.pending.is_empty()
      and every site: Text { @holds(object, site) == sites.has(site) }
  }

  if @objects.has(object) { fail :repeated_object(object) }
  if sites.is_empty() { fail :no_copies }
  numbers = sites.map(site => @site_number(site))
  region = Region.of(@network.tree, numbers) else fail :not_connected
  @objects[object] = Object { placement: Placement.new(region) }
}

// Forgets all about an object. It can't have steps left, since one may be under way, and a drop
// that was forgotten could take the last copy once the object was added back.
pub fn Planner.remove(edit self, object: Str) fails Problem {
  claim succeeds == ((old @objects).has(object) and (old self).steps_left(object).is_empty())
  claim if fails { identical(self, old self) }
  claim @differs_only_in(object, old self)
  claim if succeeds { not @objects.has(object) }

  if not @object(object).placement.pending.is_empty() { fail :has_steps_left(object) }
  @objects.swap_remove(object)
}

// Returns the names of all the objects, in order.
pub fn Planner.objects(self) -> List<Text> {
  claim result.is_sorted() and is_permutation(result, @objects.keys())

  @objects.keys().sorted()
}

// Returns the sites that hold an object, sorted by name. Only a confirmed step changes them.
pub fn Planner.copies(self, object: Str) -> List<Text> fails Problem {
  claim succeeds == @objects.has(object)
  claim if succeeds { not result.is_empty() }
  claim if succeeds { @is_connected(result) }
  claim if succeeds {
    result.is_sorted() and every site: Text { result.has(site) == @holds(object, site) }
  }

  // An importer's release can't prove that a site has a name in a `map` over the Set itself.
  sites = @object(object).placement.region.sites.keys()
  names = sites.map(site => Text(@network.name(site))).sorted()

  // Without this step, the proof takes a long search.
  proof holders_are_connected(self, object, names)
  names
}

// Returns the sites where an object's copy is pinned, sorted by name.
pub fn Planner.pins(self, object: Str) -> List<Text> fails Problem {
  claim succeeds == @objects.has(object)
  claim if succeeds {
    result.is_sorted() and every site: Text { result.has(site) == @is_pinned(object, site) }
  }

  pins = @object(object).placement.region.pins.keys()
  names = pins.map(site => Text(@network.name(site)))
  proof pins_have_names(self, object)
  prove every site: Text {
    names.has(site) == pins.any(pin => @network.name_of(pin) == site)
  }

  prove every site: Text { names.has(site) == @is_pinned(object, site) }
  names.sorted()
}

// Keeps a copy where it is, whatever the demand. Dropping or moving it loses its credit, and its
// drop is taken out of the object's steps.
//
// It's refused while that drop is the next step, since it may be under way. If it were forgotten
// and then happened, the Planner would count on a copy that's gone, and could drop the last one.
pub fn Planner.pin(edit self, object: Str, site: Str) fails Problem {
  spec before = old self

  claim succeeds
    == (before.holds(object, site) and before.steps_left(object).first()?.action != :drop_at(site))
  claim if fails { identical(self, before) }
  claim if before.is_pinned(object, site) { succeeds and identical(self, before) }
  claim if succeeds {
    @is_pinned(object, site) and @differs_only_in_pin(object, site, before)
  }

  claim if succeeds {
    @steps_left(object) == before.steps_left(object).filter(step => step.action != :drop_at(site))
  }

  // A change loses its credit just if the pin has made it impossible.
  claim if succeeds {
    before.objects.get(object) is some(was)
      and @objects.get(object) is some(now)
      and now.placement.credits.are_kept_for(now.placement.region, was.placement.credits)
  }

  number = @site_number(site)
  if not @object(object).placement.region.has(number) { fail :no_copy_at(site) }
  if @next_step(object) is some(step) and step.action == :drop_at(site) { fail :drop_is_next(step) }
  proof drop_goes_by_name(self, object, site)
  @object(object).placement.pin(number)
}

// Lets a copy be dropped or moved again, once that has earned its price from 0.
pub fn Planner.unpin(edit self, object: Str, site: Str) fails Problem {
  claim succeeds == ((old @objects).has(object) and @network.number_of(site) is not none)
  claim if fails or not (old self).is_pinned(object, site) { identical(self, old self) }
  claim if succeeds {
    not @is_pinned(object, site)
      and @differs_only_in_pin(object, site, old self)
      and @has_same_copies_and_steps(object, old self)
      and @has_same_credits(object, old self)
  }

  number = @site_number(site)
  @object(object).placement.unpin(number)
}

// A pinned site has a copy, and none of the steps that are left would drop it.
pub proof fn pinned_copy_stays(planner: Planner, object: Str, site: Str) {
  require planner.is_pinned(object, site)

  claim planner.holds(object, site)
  claim every step in planner.steps_left(object) { step.action != :drop_at(site) }

  if planner.objects.get(object) is some(found)
      and planner.network.number_of(site) is some(number) {
    placement.no_action_drops_a_pin(found.placement.pending.items(), found.placement.region, number)
  }
}

// Sending an object over a link costs as much as this many requests. It's 0 until it's set.
pub fn Planner.size(self, object: Str) -> Int fails Problem {
  claim succeeds == @objects.has(object)
  claim if succeeds { result == @terms_of(object).size }

  @object(object).placement.terms.size
}

// Each copy of an object costs this much in each period. It's 0 until it's set.
pub fn Planner.rent(self, object: Str) -> Int fails Problem {
  claim succeeds == @objects.has(object)
  claim if succeeds { result == @terms_of(object).rent }

  @object(object).placement.terms.rent
}

// A period is priced with the size and the rent that an object has at its end.
pub fn Planner.set_size(edit self, object: Str, size: Int) fails Problem {
  claim succeeds == ((old @objects).has(object) and 0 <= size <= @request_limit())
  claim if fails { identical(self, old self) }
  claim if succeeds {
    @terms_of(object) == Terms { ..(old self).terms_of(object), size }
      and @differs_only_in_terms(object, old self)
  }

  limit = @request_limit()
  edit placement = @object(object).placement
  if size < 0 { fail :negative_size }
  if size > limit { fail :size_too_large(limit) }
  placement.set_terms(Terms { ..placement.terms, size })
}

// The rent at every site has to fit in an Int, along with the most that this period's requests
// could cost.
pub fn Planner.set_rent(edit self, object: Str, rent: Int) fails Problem {
  claim succeeds
    == ((old @objects).get(object) is some(was)
      and can_be_charged(was.placement.demand.total, rent, @network.tree))
  claim if fails { identical(self, old self) }
  claim if succeeds {
    @terms_of(object) == Terms { ..(old self).terms_of(object), rent }
      and @differs_only_in_terms(object, old self)
  }

  edit placement = @object(object).placement
  limit = most_rent(@network.tree, @network.total_cost, placement.demand.total)
  if rent < 0 { fail :negative_rent }
  if rent > limit { fail :rent_too_large(limit) }
  placement.set_terms(Terms { ..placement.terms, rent })
}

// Returns each of an object's changes whose credit is above 0: expansions, then contractions, then
// moves, each in order of its site's name.
pub fn Planner.credits(self, object: Str) -> List<Credit> fails Problem {
  claim succeeds == @objects.has(object)
  claim if succeeds {
    every each in result {
      each.amount > 0 and any change: cost.Change {
        each.is_for(change, @network) and each.amount == @credit_of(object, change)
      }
    }
  }

  claim if succeeds {
    every change: cost.Change {
      if @credit_of(object, change) > 0 { result.any(each => each.is_for(change, @network)) }
    }
  }

  @object(object).placement.credits
    .list()
    .map(each => named_credit(@network, each))
    .sorted_by(each => (Int(each.kind), each.site[..]))
}

// Adds to the requests for an object that began at a site in this period.
pub fn Planner.report(edit self, object: Str, site: Str, reads: Int = 0, writes: Int = 0)
    fails Problem {
  claim succeeds
    == (@network.number_of(site) is not none
      and reads >= 0
      and writes >= 0
      and (old @objects).get(object) is some(was)
      and was.placement.terms.allow(was.placement.demand.total + reads + writes, @network.tree))
  claim if fails { identical(self, old self) }
  claim @differs_only_in(object, old self)
  claim if succeeds {
    (old @objects).get(object) is some(was)
      and @objects.get(object) is some(now)
      and @network.number_of(site) is some(at)
      and now.placement.demand.is_after_report(was.placement.demand, at, reads, writes)
      and identical(now.placement.region, was.placement.region)
      and now.placement.terms == was.placement.terms
      and identical(now.placement.credits, was.placement.credits)
      and now.has_same_steps(was)
  }

  number = @site_number(site)
  edit placement = @object(object).placement
  limit = most_requests(@network.tree, @network.total_cost, placement.terms.rent)
  if reads < 0 or writes < 0 { fail :negative_count }
  if reads > limit - placement.demand.total - writes { fail :too_many_requests(limit) }
  placement.report(number, reads, writes)
}

// The most requests that one object can have in a period, and the largest size. None crosses a link
// twice, so up to this limit every cost, saving and price fits in an Int. Rent leaves less room.
pub fn Planner.request_limit(self) -> Int {
  claim can_be_priced(result, @network.tree) and not can_be_priced(result + 1, @network.tree)

  most_requests(@network.tree, @network.total_cost, 0)
}

// Whatever has been reported or set for an object, its cost fits in an Int wherever its copies
// might be. A saving is the difference between two such costs.
pub proof fn every_cost_fits(planner: Planner, object: Str, anywhere: Region) {
  require identical(anywhere.tree, planner.network.tree)

  claim if planner.objects.get(object) is some(found) {
    0 <= cost.cost(anywhere, found.placement.demand, found.placement.terms.rent) <= Int.max_value()
  }

  if planner.objects.get(object) is some(found) {
    cost.cost_fits(anywhere, found.placement.demand, found.placement.terms.rent)
  }
}

// Plans for each object from this period's requests, and starts a new period with no requests. An
// object has no plan unless one of its changes is due: it saves something, and has earned its
// price.
pub fn Planner.end_period(edit self) -> Review {
  spec before = old self

  claim @period == before.period + 1 and @objects.keys() == before.objects.keys()
  claim every name, was in before.objects {
    @objects.get(name) is some(now) and now.is_after_period(was, before.period)
  }

  claim every name: Text { result.unfinished.has(name) == before.is_unfinished(name) }
  claim every name: Text {
    result.plans.any(plan => plan.object == name)
      == (@is_unfinished(name) and not before.is_unfinished(name))
  }

  claim result.plans.all_distinct(plan => plan.object)
    and result.unfinished.all_distinct(name => name)

  // Each change lowers the cost of the period that ended, by just the saving that it shows.
  claim every plan in result.plans {
    before.objects.get(plan.object) is some(was)
      and @objects.get(plan.object) is some(now)
      and plan.describes(now, was.placement.demand, @network)
  }

  // The steps that a plan lists are the ones that will be released.
  claim every plan in result.plans {
    plan.changes.map(change => change.steps[..]) == @changes_left(plan.object)
  }

  var review = Review { plans: [], unfinished: [] }
  for name, edit object in @objects {
    invariant @objects.keys() == before.objects.keys()
    invariant every key, was in before.objects {
      @objects.get(key) is some(now)
        and if _rest.has(key) {
          identical(now, was)
        } else {
          now.is_after_period(was, before.period)
        }
    }

    invariant every key: Text {
      review.unfinished.has(key) == (before.is_unfinished(key) and not _rest.has(key))
    }

    invariant every key: Text {
      review.plans.any(plan => plan.object == key)
        == (@objects.get(key) is some(now)
          and not now.placement.pending.is_empty()
          and not before.is_unfinished(key))
    }

    invariant review.plans.all_distinct(plan => plan.object)
      and review.unfinished.all_distinct(key => key)
    invariant every plan in review.plans {
      not _rest.has(plan.object)
        and before.objects.get(plan.object) is some(was)
        and @objects.get(plan.object) is some(now)
        and plan.describes(now, was.placement.demand, @network)
    }

    if not object.placement.pending.is_empty() { review.unfinished.push(name) }
    if object.end_period(@network, name, @period) is some(plan) { review.plans.push(plan) }
  }

  @period += 1
  review
}

fn Object.end_period(edit self, network: Network, name: Str, period: Int) -> Plan? {
  proved require identical(@placement.region.tree, network.tree)

  claim @is_after_period(old self, period)
  claim (result is not none)
    == ((old @placement).pending.is_empty() and not @placement.pending.is_empty())
  claim if result is some(plan) {
    plan.object == name and plan.describes(self, (old @placement).demand, network)
  }

  spec ended = @placement.period()
  proposals = @placement.end_period()
  if proposals.is_empty() { return none }

  prove every each in proposals {
    each.saving > 0 and each.change.saves(each.saving, network.tree, ended.demand, ended.terms.rent)
  } by {
    cost.saving_is_exact(network.tree, ended.demand, ended.terms.rent, each.change)
  }

  @planned_in = period
  changes = proposals.map(proposal => named_change(network, name, period, proposal))
  Plan { object: name, changes }
}

// Returns the one step that's safe to take for an object now, or none if it has no steps left. It
// returns the same step until that's confirmed or given up.
pub fn Planner.next_step(self, object: Str) -> Step? fails Problem {
  claim succeeds == @objects.has(object)
  claim if succeeds { result == @steps_left(object).first() }
  claim if succeeds and result is some(step) { step.object == object and @is_safe(step) }

  proof next_step_is_safe(self, object)
  Object { placement, planned_in } = @object(object)
  Step { object, period: planned_in, action: named_action(@network, try placement.next_action()) }
}

// Says that a step is done: the new copy is complete, or the dropped one is gone.
pub fn Planner.confirm(edit self, step: Step) fails Problem {
  claim succeeds == (old self).is_next(step)
  claim if fails { identical(self, old self) }
  claim @differs_only_in(step.object, old self) and @has_same_reports(step.object, old self)
  claim @terms_of(step.object) == (old self).terms_of(step.object)
  claim if succeeds {
    (old self).steps_left(step.object) == [step] + @steps_left(step.object)
  }

  claim if succeeds {
    every site: Text {
      @holds(step.object, site) == match step.action {
        :copy_to(added, _) => (old self).holds(step.object, site) or site == added
        :drop_at(dropped) => (old self).holds(step.object, site) and site != dropped
      }
    }
  }

  // A change loses its credit just if the step has made it impossible.
  claim if succeeds {
    (old @objects).get(step.object) is some(was)
      and @objects.get(step.object) is some(now)
      and now.placement.credits.are_kept_for(now.placement.region, was.placement.credits)
  }

  claim if succeeds { @is_over(step) and not (old self).is_over(step) }

  proof no_step_comes_twice(self, step.object)
  @check_is_next(step)
  @object(step.object).placement.confirm()
}

// Says that a step didn't happen, and won't. That ends its change, and the plan's other changes go
// ahead. A drop may only be given up if its copy is still whole.
pub fn Planner.give_up(edit self, step: Step) fails Problem {
  claim succeeds == (old self).is_next(step)
  claim if fails { identical(self, old self) }
  claim @differs_only_in(step.object, old self) and @has_same_reports(step.object, old self)
  claim @terms_of(step.object) == (old self).terms_of(step.object)
  claim if succeeds {
    @changes_left(step.object) == (old self).changes_left(step.object)[1..]
  }

  claim every site: Text {
    @holds(step.object, site) == (old self).holds(step.object, site)
  }

  claim @has_same_credits(step.object, old self)

  // If this is a move's copy, then its drop is never released.
  claim if succeeds {
    every each in (old self).changes_left(step.object)[0] { @is_over(each) }
  }

  claim if succeeds { @is_over(step) and not (old self).is_over(step) }

  proof no_step_comes_twice(self, step.object)
  @check_is_next(step)
  @object(step.object).placement.give_up()
  prove (old self).steps_left(step.object)
    == (old self).changes_left(step.object)[0] + @steps_left(step.object)
  proof parts_share_no_step((old self).changes_left(step.object)[0], @steps_left(step.object))
}

fn Planner.check_is_next(self, step: Step) fails Problem {
  if @next_step(step.object) != step { fail :not_next_step(step) }
}

fn Planner.site_number(self, site: Str) -> Size fails Problem {
  @network.find(site) else fail :unknown_site(site)
}

fn Planner.object(self, name: Str) -> edit Object fails Problem {
  @objects.get(name) else fail :unknown_object(name)
}

fn named_change(network: Network, object: Str, period: Int, proposal: Proposal) -> Change {
  proved require network.tree.has_link(proposal.change.site, proposal.change.anchor)

  claim result.kind == proposal.change.kind and result.saving == proposal.saving
  claim result.steps == steps_for(network, object, period, placement.needed_for(proposal.change))

  steps = actions_of(proposal.change)
    .map(each => Step { object, period, action: named_action(network, each) })
  Change { kind: proposal.change.kind, saving: proposal.saving, steps }
}

fn named_credit(network: Network, earned: credit.Credit) -> Credit {
  proved require network.tree.has_link(earned.change.site, earned.change.anchor)

  claim result.is_for(earned.change, network) and result.amount == earned.amount

  cost.Change { kind, site, anchor } = earned.change
  Credit { kind, site: network.name(site), neighbor: network.name(anchor), amount: earned.amount }
}

fn named_action(network: Network, action: placement.Action) -> Action {
  proved require action.is_on(network.tree)

  match action {
    :copy_to(site, from) => :copy_to(network.name(site), network.name(from))
    :drop_at(site) => :drop_at(network.name(site))
  }
}

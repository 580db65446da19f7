// The vocabulary that the Planner's claims are written in. None of this is built.

part of copies

// Whether the site has a confirmed copy of the object.
spec fn Planner.holds(self, object: Str, site: Str) -> Bool {
  @objects.get(object) is some(found)
    and @network.number_of(site) is some(number)
    and found.placement.region.has(number)
}

spec fn Planner.is_pinned(self, object: Str, site: Str) -> Bool {
  @objects.get(object) is some(found)
    and @network.number_of(site) is some(number)
    and found.placement.region.is_pinned(number)
}

// Whether the sites are one connected, nonempty part of the network: each but the topmost has its
// parent among them.
spec fn Planner.is_connected(self, sites: [Text]) -> Bool {
  sites.size > 0 and every site in sites {
    @network.number_of(site) is some(number)
      and (sites.has(@network.name_of(@network.tree.parent(number)))
        or every other in sites { @network.number_of(other) is some(later) and number <= later })
  }
}

// Whether it's still the same period, and every other object is just as it was.
spec fn Planner.differs_only_in(self, object: Str, before: Planner) -> Bool {
  @period == before.period and every other: Text {
    other == object or identical(@objects.get(other), before.objects.get(other))
  }
}

spec fn Planner.terms_of(self, object: Str) -> Terms {
  found = @objects.get(object) else return Terms {}
  found.placement.terms
}

spec fn Planner.differs_only_in_terms(self, object: Str, before: Planner) -> Bool {
  @differs_only_in(object, before)
    and @has_same_copies_and_steps(object, before)
    and @has_same_reports(object, before)
    and @has_same_credits(object, before)
}

// Whether nothing differs but this one pin, and perhaps the object's steps and credits.
spec fn Planner.differs_only_in_pin(self, object: Str, site: Str, before: Planner) -> Bool {
  @differs_only_in(object, before)
    and @has_same_copies(object, before)
    and @has_same_reports(object, before)
    and @terms_of(object) == before.terms_of(object)
    and every other: Text {
      other == site or @is_pinned(object, other) == before.is_pinned(object, other)
    }
}

spec fn Object.has_same_steps(self, other: Object) -> Bool {
  @planned_in == other.planned_in and identical(@placement.pending, other.placement.pending)
}

spec fn Planner.has_same_copies(self, object: Str, before: Planner) -> Bool {
  before.objects.get(object) is some(was)
    and @objects.get(object) is some(now)
    and identical(now.placement.region.sites, was.placement.region.sites)
}

spec fn Planner.has_same_copies_and_steps(self, object: Str, before: Planner) -> Bool {
  @has_same_copies(object, before)
    and before.objects.get(object) is some(was)
    and @objects.get(object) is some(now)
    and now.has_same_steps(was)
}

spec fn Planner.has_same_reports(self, object: Str, before: Planner) -> Bool {
  if before.objects.get(object) is some(was) {
    @objects.get(object) is some(now) and identical(now.placement.demand, was.placement.demand)
  } else {
    true
  }
}

spec fn Planner.credit_of(self, object: Str, change: cost.Change) -> Int {
  found = @objects.get(object) else return 0
  found.placement.credits.amount(change)
}

spec fn Planner.has_same_credits(self, object: Str, before: Planner) -> Bool {
  every change: cost.Change {
    @credit_of(object, change) == before.credit_of(object, change)
  }
}

spec fn Credit.is_for(self, change: cost.Change, network: Network) -> Bool {
  @kind == change.kind
    and @site == network.name_of(change.site)
    and @neighbor == network.name_of(change.anchor)
}

// The steps that each of an object's pending changes still needs.
spec fn Planner.changes_left(self, object: Str) -> [[Step]] {
  found = @objects.get(object) else return []
  found.placement.pending.items()
    .map(change => steps_for(@network, object, found.planned_in, placement.needed_for(change)))
}

// The steps that `next_step` will return, in order, if each one is confirmed.
spec fn Planner.steps_left(self, object: Str) -> [Step] {
  found = @objects.get(object) else return []
  steps_for(@network, object, found.planned_in, found.placement.actions_left())
}

spec fn steps_for(
  network: Network,
  object: Str,
  period: Int,
  actions: [placement.Action],
) -> [Step] {
  actions.map(action => Step {
    object,
    period,
    action: match action {
      :copy_to(site, from) => :copy_to(network.name_of(site), network.name_of(from))
      :drop_at(site) => :drop_at(network.name_of(site))
    },
  })
}

// Whether the object has steps left.
spec fn Planner.is_unfinished(self, object: Str) -> Bool {
  @objects.get(object) is some(found) and not found.placement.pending.is_empty()
}

// Once a period ends, an object has the same copies, pins and terms, and no requests. If it had
// steps left, it has just those, and the same credits. Otherwise the period decides both.
spec fn Object.is_after_period(self, was: Object, period: Int) -> Bool {
  identical(@placement.region, was.placement.region)
    and @placement.demand.is_empty()
    and @placement.terms == was.placement.terms
    and if not was.placement.pending.is_empty() {
      @has_same_steps(was) and identical(@placement.credits, was.placement.credits)
    } else {
      @placement.follows(was.placement.period())
        and (@placement.pending.is_empty() or @planned_in == period)
    }
}

// Whether the plan lists the object's pending changes, each with its steps and its exact saving.
spec fn Plan.describes(self, now: Object, demand: Demand, network: Network) -> Bool {
  opaque

  pending = now.placement.pending.items()
  @changes.size == pending.size and every at, change in @changes {
    change.kind == pending[at].kind
      and change.steps
        == steps_for(network, @object, now.planned_in, placement.needed_for(pending[at]))
      and change.saving > 0
      and pending[at].saves(change.saving, network.tree, demand, now.placement.terms.rent)
  }
}

spec fn Planner.is_next(self, step: Step) -> Bool {
  @next_step(step.object) returns next and next == step
}

// Whether the step is from a period that has ended, and isn't among those still to come.
spec fn Planner.is_over(self, step: Step) -> Bool {
  step.period < @period and not @steps_left(step.object).has(step)
}

// A copy is made from a neighbor that has one. A drop is of a copy at an end of the region, which
// has a confirmed copy beside it.
spec fn Planner.is_safe(self, step: Step) -> Bool {
  match step.action {
    :copy_to(site, from) =>
      @holds(step.object, from) and not @holds(step.object, site) and @are_neighbors(site, from)
    :drop_at(site) => @holds(step.object, site)
      and any kept: Text { @is_sole_neighbor(step.object, site, kept) }
  }
}

// Whether `kept` is the one neighbor of `site` that holds the object.
spec fn Planner.is_sole_neighbor(self, object: Str, site: Str, kept: Str) -> Bool {
  every other: Text {
    (@holds(object, other) and @are_neighbors(site, other)) == (other == kept)
  }
}

spec fn Planner.are_neighbors(self, a: Str, b: Str) -> Bool {
  @network.number_of(a) is some(first)
    and @network.number_of(b) is some(second)
    and @network.tree.has_link(first, second)
}

// So giving up a change leaves just the steps of the changes after it.
pub proof fn steps_are_those_of_changes(planner: Planner, object: Str) {
  claim planner.steps_left(object) == planner.changes_left(object).flat_map(steps => steps)
}

// Whether the two have the same network and period, and the same objects in the same order, each
// with the same copies, pins, terms, credits, reports and steps.
spec fn Planner.is_same_as(self, other: Planner) -> Bool {
  @network.is_same_as(other.network)
    and @period == other.period
    and @objects.keys() == other.objects.keys()
    and every name, was in other.objects {
      @objects.get(name) is some(now)
        and now.planned_in == was.planned_in
        and (every site: Size {
          now.placement.region.has(site) == was.placement.region.has(site)
            and now.placement.region.is_pinned(site) == was.placement.region.is_pinned(site)
        })
        and now.placement.terms == was.placement.terms
        and (every change: cost.Change {
          now.placement.credits.amount(change) == was.placement.credits.amount(change)
        })
        and identical(now.placement.demand, was.placement.demand)
        and now.placement.pending.items() == was.placement.pending.items()
    }
}

spec fn Planner.is_saved_as(self, saved: SavedPlanner) -> Bool {
  @network.is_saved_as(saved.network)
    and @period == saved.period
    and @objects.keys() == saved.objects.keys()
    and every name, each in saved.objects {
      @objects.get(name) is some(object) and object.is_saved_as(each)
    }
}

spec fn Object.is_saved_as(self, saved: SavedObject) -> Bool {
  @planned_in == saved.planned_in and @placement.is_saved_as(saved.placement)
}

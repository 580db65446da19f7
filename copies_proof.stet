// Why what's proved of the core also holds for a Planner's names and steps.

part of copies

proof fn holders_are_connected(planner: Planner, object: Str, sites: [Text]) {
  require sites.size > 0, every site in sites { planner.holds(object, site) }
  require every site: Text {
    if planner.holds(object, site) { sites.has(site) }
  }

  claim planner.is_connected(sites)
}

proof fn next_step_is_safe(planner: Planner, object: Str) {
  claim if planner.steps_left(object).first() is some(step) { planner.is_safe(step) }

  // The copy that stays beside a drop is its change's anchor.
  if planner.objects.get(object) is some(found)
      and found.placement.pending.first() is some(change)
      and change.kind == :contract {
    prove planner.is_sole_neighbor(
      object,
      planner.network.name_of(change.site),
      planner.network.name_of(change.anchor),
    )
  }
}

proof fn pins_have_names(planner: Planner, object: Str) {
  claim if planner.objects.get(object) is some(found) {
    every site: Text {
      planner.is_pinned(object, site)
        == found.placement.region.pins.keys().any(pin => planner.network.name_of(pin) == site)
    }
  }
}

// Leaving out a drop by its site's number leaves out the step with that site's name.
proof fn drop_goes_by_name(planner: Planner, object: Str, site: Str) {
  claim if planner.objects.get(object) is some(found)
      and planner.network.number_of(site) is some(number) {
    planner.steps_left(object).filter(step => step.action != :drop_at(site)) == steps_for(
      planner.network,
      object,
      found.planned_in,
      found.placement.actions_left().filter(action => action != :drop_at(number)),
    )
  }

  if planner.objects.get(object) is some(found)
      and planner.network.number_of(site) is some(number) {
    placement.actions_differ(found.placement.pending.items(), found.placement.region)
    names_keep_drops(
      planner.network,
      object,
      found.planned_in,
      found.placement.actions_left(),
      number,
    )
  }
}

proof fn names_keep_drops(
  network: Network,
  object: Str,
  period: Int,
  actions: [placement.Action],
  site: Size,
) {
  require site < network.tree.size()
  require every action in actions {
    if action is :drop_at(other) { other < network.tree.size() }
  }

  decreases actions.size

  claim steps_for(network, object, period, actions)
      .filter(step => step.action != :drop_at(network.name_of(site)))
    == steps_for(network, object, period, actions.filter(action => action != :drop_at(site)))

  if actions.size > 0 {
    names_keep_drops(network, object, period, actions[1..], site)
  }
}

proof fn no_step_comes_twice(planner: Planner, object: Str) {
  claim are_distinct(planner.steps_left(object))

  if planner.objects.get(object) is some(found) {
    placement.actions_differ(found.placement.pending.items(), found.placement.region)
  }
}

proof fn parts_share_no_step(earlier: [Step], later: [Step]) {
  require are_distinct(earlier + later)

  claim every step in earlier { not later.has(step) }
}

spec fn are_distinct(steps: [Step]) -> Bool {
  every j in 0..steps.size {
    every i in 0..j { steps[i] != steps[j] }
  }
}

proof fn saved_form_decides(a: Planner, b: Planner, saved: SavedPlanner) {
  require a.is_saved_as(saved), b.is_saved_as(saved)

  claim b.is_same_as(a)

  save_decides(b.network, a.network, saved.network)
}

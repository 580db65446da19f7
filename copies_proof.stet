// Why what's proved of the core also holds for a Planner's names and steps.

part of copies

proof fn holders_are_connected(planner: Planner, object: Str, sites: [Text]) {
  require sites.size > 0, every site: Text { sites.has(site) == planner.holds(object, site) }

  claim planner.is_connected(sites)
}

proof fn next_step_is_safe(planner: Planner, object: Str) {
  claim if planner.steps_left(object).first() is some(step) { planner.is_safe(step) }

  // The copy that stays beside a drop is its change's anchor.
  if planner.objects.get(object) is some(found)
      and found.placement.pending.first() is some(change)
      and change.kind == :contract {
    prove planner.is_sole_neighbor(
      object,
      planner.network.name_of(change.site),
      planner.network.name_of(change.anchor),
    )
  }
}

proof fn no_step_comes_twice(planner: Planner, object: Str) {
  claim are_distinct(planner.steps_left(object))

  if planner.objects.get(object) is some(found) {
    placement.actions_differ(found.placement.pending.items(), found.placement.region)
  }
}

proof fn parts_share_no_step(earlier: [Step], later: [Step]) {
  require are_distinct(earlier + later)

  claim every step in earlier { not later.has(step) }
}

spec fn are_distinct(steps: [Step]) -> Bool {
  every j in 0..steps.size {
    every i in 0..j { steps[i] != steps[j] }
  }
}

proof fn saved_form_decides(a: Planner, b: Planner, saved: SavedPlanner) {
  require a.is_saved_as(saved), b.is_saved_as(saved)

  claim b.is_same_as(a)

  save_decides(b.network, a.network, saved.network)
}

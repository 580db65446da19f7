// Why what's proved of the core also holds for a Planner's names and steps.

part of copies

proof fn next_step_is_safe(planner: Planner, object: Str) {
  claim if planner.steps_left(object).first() is some(step) { planner.is_safe(step) }

  // The copy that stays beside a drop is its change's anchor.
  if planner.objects.get(object) is some(found)
      and found.placement.pending.first() is some(change)
      and change.kind == :contract {
    prove planner.is_sole_neighbor(
      object,
      planner.network.name_of(change.site),
      planner.network.name_of(change.anchor),
    )
  }
}

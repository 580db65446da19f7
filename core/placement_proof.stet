// Why the pending changes stay safe after a step, a pin or a restore, and why their actions differ.

part of placement

proof fn same_changes_fit(a: Region, b: Region) {
  require identical(a.tree, b.tree)
  require every site: Site {
    a.has(site) == b.has(site) and a.is_pinned(site) == b.is_pinned(site)
  }

  claim every change: Change { change.fits(a) == change.fits(b) }
}

proof fn rest_can_be_made(changes: [Change], before: Region, after: Region) {
  require changes.size > 0, can_all_be_made(changes, before)
  require changes[0].kind == :move or changes[0].turns(before, after)

  claim can_all_be_made(changes[1..], after)

  prove every at in 1..changes.size { changes[at].fits(after) } by { cases changes[at].kind }
}

// Unless the plan is a move, a copy's drop is just the change at its site.
proof fn pin_takes_out_drop(changes: [Change], region: Region, site: Site) {
  require can_all_be_made(changes, region), region.has(site)

  claim changes.flat_map(needed_for).filter(action => action != :drop_at(site))
    == if changes.first() is some(first) and first.kind == :move {
      needed_for(Change { ..first, kind: :expand })
    } else {
      changes.filter(change => change.site != site).flat_map(needed_for)
    }

  if changes.first() is some(first) and first.kind == :move {
    // A move is the whole plan.
    prove changes.flat_map(needed_for) == needed_for(first)
  } else {
    drop_is_own_change(changes, site)
  }
}

proof fn drop_is_own_change(changes: [Change], site: Site) {
  require every change in changes {
    change.kind != :move and (change.site != site or change.kind == :contract)
  }

  decreases changes.size

  claim changes.flat_map(needed_for).filter(action => action != :drop_at(site))
    == changes.filter(change => change.site != site).flat_map(needed_for)

  if changes.size > 0 { drop_is_own_change(changes[1..], site) }
}

pub proof fn no_action_drops_a_pin(changes: [Change], region: Region, site: Site) {
  require can_all_be_made(changes, region), region.is_pinned(site)

  claim not changes.flat_map(needed_for).has(:drop_at(site))
}

// Each of a plan's actions is at a different site of the tree.
pub proof fn actions_differ(changes: [Change], region: Region) {
  require can_all_be_made(changes, region)

  spec actions = changes.flat_map(needed_for)

  claim every j in 0..actions.size {
    site_of(actions[j]) < region.tree.size()
      and every i in 0..j { site_of(actions[i]) != site_of(actions[j]) }
  }

  if changes.size == 1 { prove actions == needed_for(changes[0]) } else { one_action_each(changes) }
}

proof fn one_action_each(changes: [Change]) {
  require every change in changes { change.kind != :move }

  claim changes.flat_map(needed_for) == changes.map(change => needed_for(change)[0])
}

spec fn site_of(action: Action) -> Site {
  match action {
    :copy_to(site, _) | :drop_at(site) => site
  }
}

// Why choosing among the due changes gives the plan that a period calls for.

part of planning

// Whether the plan has each due expansion, the best of them first, and each due contraction of a
// copy that no other change relies on.
spec fn is_plan_without_moves(plan: [Proposal], period: Period) -> Bool {
  are_due(plan, period)
    and are_independent(changes_in(plan))
    and (every each in plan { each.change.kind != :move })
    and every change: Change {
      if period.is_due(change) {
        match change.kind {
          :expand => plan.any(each => each.change == change)
            and plan.first() is some(first)
            and period.saving(change) <= first.saving
          :contract => plan.any(each => each.change == change or each.change.anchor == change.site)
          :move => true
        }
      }
    }
}

spec fn leaves_out_only_conflicts(kept: [Proposal], candidates: [Proposal]) -> Bool {
  every at, each in candidates {
    kept.has(each) or is_held_back(each.change, candidates[..at], kept)
  }
}

// Whether the change conflicts with an earlier one that was kept.
spec fn is_held_back(change: Change, earlier: [Proposal], kept: [Proposal]) -> Bool {
  any each in earlier {
    kept.has(each)
      and (each.change.site == change.site
        or each.change.site == change.anchor
        or each.change.anchor == change.site)
  }
}

proof fn only_contractions_are_held_back(period: Period, candidates: [Proposal], plan: [Proposal]) {
  require are_priced(candidates, period), leaves_out_only_conflicts(plan, candidates)
  require every j, later in candidates {
    later.change.kind != :move and every i in 0..j {
      later.change.kind == :contract or candidates[i].change.kind == :expand
    }
  }

  claim every each in candidates {
    plan.any(other => other.change == each.change)
      or (each.change.kind == :contract
        and plan.any(other => other.change.anchor == each.change.site))
  }
}

proof fn lone_plan_adds_up(plan: [Proposal], period: Period, anchor: Site) {
  require is_plan_without_moves(plan, period), period.region.is_lone(anchor)

  claim plan.sum(each => each.saving) == period.saved_by_expanding(anchor)

  prove every each in plan { each.change.kind == :expand and each.change.anchor == anchor }

  savings_add_up(plan, period.region.tree.size())
  prove every site in 0..period.region.tree.size() {
    saved_at(plan, site) == period.saved_by_expanding_to(site, anchor)
  }
}

spec fn saved_at(plan: [Proposal], site: Int) -> Int {
  found = plan.first_where(each => each.change.site == site) else return 0
  found.saving
}

proof fn savings_add_up(plan: [Proposal], sites: Int) {
  require plan.all_distinct(each => each.change.site)
  require sites >= 0, every each in plan { each.change.site < sites }
  decreases plan.size

  claim range_list(0, sites).sum(site => saved_at(plan, site)) == plan.sum(each => each.saving)

  if plan.first() is some(first) {
    savings_add_up(plan[1..], sites)
    sum_differs_at(
      range_list(0, sites),
      first.change.site,
      site => saved_at(plan[1..], site),
      site => saved_at(plan, site),
    )
  }
}

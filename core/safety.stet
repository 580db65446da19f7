// Which changes can safely be pending together. The package's own plans are proved to be safe, so
// only those in a save are tested.

import ./cost { Change }
import ./region { Region }
import ./tree { Site }

// Whether the changes can be made in any order, with any of them left out.
pub spec fn can_all_be_made(changes: [Change], region: Region) -> Bool {
  (every change in changes { change.fits(region) }) and are_independent(changes)
}

// No change touches a site that another relies on, and a move is alone.
pub spec fn are_independent(changes: [Change]) -> Bool {
  every i, a in changes {
    every j, b in changes {
      if i != j { a.kind != :move and a.site != b.site and a.site != b.anchor }
    }
  }
}

// This visits each change and each copy, and never a site's neighbors, of which a hub may have
// thousands.
pub fn are_safe(changes: [Change], region: Region) -> Bool {
  claim result == can_all_be_made(changes, region)

  // Finding the ends takes time for every copy, and only a contraction needs them.
  ends = if changes.any(change => change.kind == :contract) { region.ends() } else { Map() }
  changes.all(change => change.is_possible(region, ends)) and have_no_conflicts(changes)
}

fn have_no_conflicts(changes: [Change]) -> Bool {
  proved require every change in changes { change.site != change.anchor }

  claim result == are_independent(changes)

  if changes.size <= 1 { return true }

  var changed = Set<Site>()
  for at, change in changes {
    invariant every site: Site {
      changed.has(site) == changes[..at].any(each => each.site == site)
    }

    invariant changes[..at].all_distinct(each => each.site)

    if not changed.add(change.site) { return false }
  }

  changes.all(change => change.kind != :move and not changed.has(change.anchor))
}

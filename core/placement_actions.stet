// The copies and drops that it takes to make a change.

part of placement

pub type Action = copy_to(site: Site, from: Site) | drop_at(site: Site)

pub spec fn Action.is_on(self, tree: Tree) -> Bool {
  match self {
    :copy_to(site, from) => max(site, from) < tree.size()
    :drop_at(site) => site < tree.size()
  }
}

// What it takes to make a change.
pub spec fn needed_for(change: Change) -> [Action] {
  match change.kind {
    :expand => [:copy_to(change.site, change.anchor)]
    :contract => [:drop_at(change.site)]
    :move => [:copy_to(change.site, change.anchor), :drop_at(change.anchor)]
  }
}

// Returns all of a change's actions, in order.
pub fn actions_of(change: Change) -> List<Action> {
  claim result == needed_for(change)

  first = first_action(change)
  if change.kind == :move { [first, :drop_at(change.anchor)] } else { [first] }
}

fn first_action(change: Change) -> Action {
  match change.kind {
    :expand | :move => :copy_to(change.site, change.anchor)
    :contract => :drop_at(change.site)
  }
}

// The sites that hold copies of one object, and which of those copies are pinned.

import ./tree { Site, Tree }

pub type Region {
  pub readonly tree: Frozen<Tree>,
  pub readonly sites: Set<Site>,
  pub readonly pins: Set<Site> = Set(),
}
  claim @sites.size > 0
  claim every site in @sites { site < @tree.size() }
  claim every site in @pins { @sites.has(site) }
  // Every copy but the topmost has one at its parent, which is to say that they're connected.
  claim every a in @sites {
    every b in @sites {
      if a < b { @sites.has(@tree.parent(b)) }
    }
  }

// Returns none if the sites aren't one connected, nonempty part of the tree.
pub fn Region.of(tree: Frozen<Tree>, sites: [Site]) -> Region? {
  proved require sites.all(site => site < tree.size())

  claim (result is not none) == are_connected(tree, sites)
  claim if result is some(region) {
    identical(region.tree, tree) and every site: Site { region.has(site) == sites.has(site) }
  }

  claim if result is some(region) { region.pins.is_empty() }

  top = try sites.min()
  members = Set.of(sites)
  if sites.any(site => site != top and not members.has(tree.parent(site))) { return none }
  Region { tree, sites: members }
}

// Whether the sites are one connected, nonempty part of the tree, as a Region's are.
pub spec fn are_connected(tree: Tree, sites: [Site]) -> Bool {
  sites.size > 0 and every b in sites {
    b < tree.size() and every a in sites {
      if a < b { sites.has(tree.parent(b)) }
    }
  }
}

pub fn Region.has(self, site: Site) -> Bool { @sites.has(site) }

pub fn Region.is_pinned(self, site: Site) -> Bool { @pins.has(site) }

pub fn Region.pin(edit self, site: Site) {
  proved require @has(site)

  claim @differs_only_in_pin(site, old self) and @is_pinned(site)

  _ = @pins.add(site)
}

pub fn Region.unpin(edit self, site: Site) {
  claim @differs_only_in_pin(site, old self) and not @is_pinned(site)

  _ = @pins.swap_remove(site)
}

// Whether the two have the same copies, and the same pins at every other site.
pub spec fn Region.differs_only_in_pin(self, site: Site, before: Region) -> Bool {
  identical(@tree, before.tree) and identical(@sites, before.sites) and every other: Site {
    other == site or @is_pinned(other) == before.is_pinned(other)
  }
}

// Whether the only copy is at `site`.
pub spec fn Region.is_lone(self, site: Site) -> Bool {
  every other in @sites { other == site }
}

pub fn Region.has_only(self, site: Site) -> Bool {
  claim result == @is_lone(site)

  @sites.all(holder => holder == site)
}

// Whether a copy can be made at `site` from the one at its neighbor `anchor`.
pub spec fn Region.can_add(self, site: Site, anchor: Site) -> Bool {
  @tree.has_link(site, anchor) and @has(anchor) and not @has(site)
}

// Whether the copy at `site` is at an end of the region, joined to the rest by `anchor` alone.
pub spec fn Region.can_remove(self, site: Site, anchor: Site) -> Bool {
  @tree.has_link(site, anchor) and @has(anchor) and @has(site) and every other in @sites {
    if @tree.has_link(site, other) { other == anchor }
  }
}

// Returns each copy that has just one neighbor with a copy, and that neighbor. It visits the links
// between copies, and never a site's other neighbors, of which a hub may have thousands.
pub fn Region.ends(self) -> Map<Site, Site> {
  claim every site, anchor in result { @can_remove(site, anchor) }
  claim every site in @sites {
    every anchor in @sites {
      if @can_remove(site, anchor) { result.get(site) == anchor }
    }
  }

  var ends = Map<Site, Site>()
  if @sites.size == 1 { return ends }

  neighbors = @neighboring_copies()
  for at, found in neighbors {
    invariant every site, anchor in ends { @can_remove(site, anchor) }
    invariant every done in 0..at {
      if neighbors[done] is :one(anchor) { ends.get(@sites.key_at(done)) == anchor }
    }

    if found is :one(anchor) { ends[@sites.key_at(at)] = anchor }
  }

  ends
}

// A copy's neighbors that have a copy too.
type Neighbors = zero | one(Site) | several

fn Neighbors.add(edit self, site: Site) {
  self = if self is :zero { :one(site) } else { :several }
}

// Returns each copy's neighbors, in the order of `sites`. A Map would be several times as slow.
fn Region.neighboring_copies(self) -> List<Neighbors> {
  claim result.size == @sites.size
  claim every at, found in result { found.are_those_of(@sites.key_at(at), self, @sites.size) }

  var neighbors = List.filled(@sites.size, Neighbors.zero)
  for at in 0..@sites.size {
    invariant neighbors.size == @sites.size
    invariant every each, found in neighbors { found.are_those_of(@sites.key_at(each), self, at) }

    site = @sites.key_at(at)
    if site == 0 { continue }
    parent = @tree.parent(site)
    parent_at = @sites.position(parent) else continue
    neighbors[at].add(parent)
    neighbors[parent_at].add(site)
  }

  neighbors
}

// Whether these are right for `site`, once the first `done` copies are linked to their parents.
spec fn Neighbors.are_those_of(self, site: Site, region: Region, done: Int) -> Bool {
  match self {
    :zero => every other in region.sites { not region.joins(site, other, done) }
    :one(only) => region.has(only)
      and every other in region.sites { region.joins(site, other, done) == (other == only) }
    :several => every other in region.sites { not region.can_remove(site, other) }
  }
}

spec fn Region.joins(self, a: Site, b: Site, done: Int) -> Bool {
  @tree.has_link(a, b) and @sites.position(max(a, b)) is some(at) and at < done
}

pub fn Region.add(edit self, site: Site) {
  proved require any anchor in @sites { @can_add(site, anchor) }

  claim identical(@tree, old @tree) and identical(@pins, old @pins)
  claim every other: Site { @has(other) == (other == site or (old self).has(other)) }

  _ = @sites.add(site)
}

pub fn Region.remove(edit self, site: Site) {
  proved require not @is_pinned(site), any anchor in @sites { @can_remove(site, anchor) }

  claim identical(@tree, old @tree) and identical(@pins, old @pins)
  claim every other: Site { @has(other) == (other != site and (old self).has(other)) }

  prove every anchor in @sites {
    every other in @sites {
      if @can_remove(site, anchor) and site < anchor and other != site { anchor <= other }
    }
  } by {
    anchor_is_next_from_top(self, site, anchor, other)
  }

  _ = @sites.swap_remove(site)
}

// If an end's anchor is its child, then the end is the topmost copy, and the anchor takes its
// place.
proof fn anchor_is_next_from_top(region: Region, site: Site, anchor: Site, other: Site) {
  require region.can_remove(site, anchor), site < anchor, region.has(other), other != site
  decreases other

  claim anchor <= other

  parent = region.tree.parent(other)
  if site < other and parent != site { anchor_is_next_from_top(region, site, anchor, parent) }
}

// Whether `site` is on the way from `a` to `b`. The higher number can't be the other's ancestor,
// so the way leads through its parent.
spec fn is_between(tree: Tree, a: Site, b: Site, site: Site) -> Bool {
  decreases a + b

  if site == a or site == b { return true }
  if a == b or max(a, b) >= tree.size() { return false }
  is_between(tree, min(a, b), tree.parent(max(a, b)), site)
}

// Every site on the way from one copy to another has a copy too.
pub proof fn has_no_gaps(region: Region, a: Site, b: Site, site: Site) {
  require region.has(a), region.has(b), is_between(region.tree, a, b, site)
  decreases a + b

  claim region.has(site)

  if site != a and site != b {
    has_no_gaps(region, min(a, b), region.tree.parent(max(a, b)), site)
  }
}

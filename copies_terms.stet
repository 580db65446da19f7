// The terms that the Planner's claims are written in. None of this is built.

part of copies

// Whether the site has a confirmed copy of the object.
spec fn Planner.holds(self, object: Str, site: Str) -> Bool {
  @objects.get(object) is some(found)
    and @network.find(site) is some(number)
    and found.placement.region.has(number)
}

// Whether the sites are one connected, nonempty part of the network: each but the topmost has its
// parent among them.
spec fn Planner.is_connected(self, sites: [Text]) -> Bool {
  sites.size > 0 and every site in sites {
    @network.find(site) is some(number)
      and (sites.has(@network.name_of(@network.tree.parent(number)))
        or every other in sites { @network.find(other) is some(later) and number <= later })
  }
}

// Whether it's still the same period, and every other object is just as it was.
spec fn Planner.differs_only_in(self, object: Str, before: Planner) -> Bool {
  @period == before.period and every other: Text {
    other == object or identical(@objects.get(other), before.objects.get(other))
  }
}

spec fn Object.has_same_steps(self, other: Object) -> Bool {
  @planned_in == other.planned_in and identical(@placement.pending, other.placement.pending)
}

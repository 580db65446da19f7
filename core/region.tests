import ./samples { five_sites, region_of }

expect Region.of(five_sites(), []) is none
expect Region.of(five_sites(), [3, 4]) is none
expect Region.of(five_sites(), [2, 1, 3]) is none
expect region_of([4, 3, 1, 4]).sites == Set<Site>.of([1, 3, 4])

expect region_of([1]).has_only(1)
expect not region_of(each([3], [1, 3])).has_only(1)

test "only a copy with one neighboring copy is at an end" {
  expect region_of([0, 1, 3]).ends() == Map<Site, Site>.of_pairs([(0, 1), (3, 1)])
  expect region_of([3, 4, 1, 2, 0]).ends() == Map<Site, Site>.of_pairs([(2, 0), (3, 1), (4, 1)])
  expect region_of([0, 2]).ends() == Map<Site, Site>.of_pairs([(0, 2), (2, 0)])
  expect region_of([each(0, 1)]).ends().is_empty()
}

test "a region crosses the root by growing at one end and shrinking at the other" {
  var region = region_of([1])
  region.add(0)
  region.add(2)
  region.remove(1)
  region.remove(0)
  expect region.sites == Set<Site>.of([2])
}

import ./cost { Kind }
import ./demand { Demand }
import ./samples { region_of }
import ./terms { Terms }

// Each report is a site, its reads and its writes.
fn proposed(sites: [Site], reports: [(Site, Int, Int)]) -> List<Proposal> {
  var demand = Demand.new()
  for (site, reads, writes) in reports { demand.add(site, reads, writes) }
  region = region_of(sites)
  credits = Credits.new()
  propose(Period { region, demand, terms: Terms {}, credits }).0
}

fn proposal(kind: Kind, site: Site, anchor: Site, saving: Int) -> Proposal {
  Proposal { change: Change { kind, site, anchor }, saving }
}

test "a region grows toward readers at every edge, best first" {
  expect proposed([1], [(2, 3, 0), (4, 9, 0), (1, 0, 1)])
    == [proposal(:expand, 4, 1, 8), proposal(:expand, 0, 1, 2)]
}

test "only the ends of a region are dropped, and they come after the new copies" {
  expect proposed([2, 0, 1], [(3, 1, 50)])
    == [proposal(:expand, 3, 1, 1), proposal(:contract, 2, 0, 50)]
}

test "of two copies that are both worth dropping, the one that saves more goes" {
  expect proposed([0, 1], [(0, 0, 3), (1, 0, 5)]) == [proposal(:contract, 0, 1, 5)]
  expect proposed([0, 1], [(0, 0, 5), (1, 0, 3)]) == [proposal(:contract, 1, 0, 5)]
  expect proposed([0, 1], [(0, 0, 4), (1, 0, 4)]) == [proposal(:contract, 0, 1, 4)]
}

test "a lone copy moves toward most of the requests, unless expanding saves as much" {
  expect proposed([1], [(2, 0, 5), (3, 0, 2)]) == [proposal(:move, 0, 1, 3)]
  expect proposed([1], [(2, 3, 5), (3, 0, 2)]) == [proposal(:move, 0, 1, 6)]
  expect proposed([1], [(2, 3, 5), (3, 5, 2)]) == [proposal(:expand, 0, 1, 1)]
}

test "a change that only breaks even isn't proposed" {
  expect proposed([1], [(3, 4, 0), (1, 0, 4)]).is_empty()
  expect proposed([1, 3], [(3, 4, 0), (1, 0, 4)]).is_empty()
  expect proposed([0, 1, 3], []).is_empty()
}

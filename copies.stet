// Grows, shrinks and moves the set of sites that hold each object in a tree network, to suit the
// reads and writes that each site sees.
//
// A Planner only decides. Its user reports the requests, makes the copies and drops that
// `next_step` asks for, and says how each one went.

pub module

import ./core/network { Network }
import ./core/placement { Placement }
import ./core/region { Region }

pub type Link = network.Link
pub type NetworkError = network.NetworkError

pub type Problem =
  | unknown_site(Text)
  | unknown_object(Text)
  | repeated_object(Text)
  | no_copies
  | not_connected
  | negative_count
  | too_many_requests(limit: Int)

Problem is Shown {
  fn text(self) -> Text {
    match self {
      :unknown_site(name) => "there's no site called {name}"
      :unknown_object(name) => "there's no object called {name}"
      :repeated_object(name) => "there's already an object called {name}"
      :no_copies => "an object needs at least one copy"
      :not_connected => "every site between two of an object's copies needs a copy too"
      :negative_count => "a count of reads or writes can't be negative"
      :too_many_requests(limit) => "an object can't have more than {limit} requests in a period"
    }
  }
}

pub type Planner { network: Network, objects: Map<Text, Placement> }

// The links have to join all of the sites, with no cycles.
pub fn Planner.new(sites: [Text], links: [Link]) -> Planner fails NetworkError {
  Planner { network: Network.new(sites, links), objects: Map() }
}

// Starts to look after an object, whose copies already exist at these sites.
pub fn Planner.add(edit self, object: Str, sites: [Text]) fails Problem {
  claim if fails { identical(self, old self) }

  if @objects.has(object) { fail :repeated_object(object) }
  if sites.is_empty() { fail :no_copies }
  numbers = sites.map(site => @site_number(site))
  region = Region.of(@network.tree, numbers) else fail :not_connected
  @objects[object] = Placement.new(region)
}

// Forgets an object, along with any steps that it has left.
pub fn Planner.remove(edit self, object: Str) fails Problem {
  claim if fails { identical(self, old self) }

  _ = @objects.swap_remove(object) else fail :unknown_object(object)
}

// Returns the sites that hold an object, sorted by name. Only a confirmed step changes them.
pub fn Planner.copies(self, object: Str) -> List<Text> fails Problem {
  claim if succeeds { not result.is_empty() }

  @placement(object).region.sites.map(site => Text(@network.name(site))).sorted()
}

// Adds to the requests for an object that began at a site in this period.
pub fn Planner.report(edit self, object: Str, site: Str, reads: Int = 0, writes: Int = 0)
    fails Problem {
  claim if fails { identical(self, old self) }

  number = @site_number(site)
  limit = @request_limit()
  edit placement = @objects.get(object) else fail :unknown_object(object)
  if reads < 0 or writes < 0 { fail :negative_count }
  if reads > limit - placement.demand.total - writes { fail :too_many_requests(limit) }
  placement.report(number, reads, writes)
}

// The most requests that one object can have in a period. None crosses a link twice, so up to this
// limit every cost and saving fits in an Int.
pub fn Planner.request_limit(self) -> Int { Int.max_value() / max(@network.total_cost, 1) }

fn Planner.site_number(self, site: Str) -> Size fails Problem {
  @network.find(site) else fail :unknown_site(site)
}

fn Planner.placement(self, object: Str) -> read Placement fails Problem {
  @objects.get(object) else fail :unknown_object(object)
}

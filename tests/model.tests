// A slow model, which follows each request along its path. It shares no code with the package.

import copies { Kind, Link, Planner }
import random { Rng }

// `paths[a][b]` has the positions in `links` of the links from site a to site b. The planner also
// gets `unused` leaves, at a cost of 1 each, which never have a request or a copy.
pub data World {
  names: List<Text>,
  links: List<Link>,
  paths: List<List<Set<Size>>>,
  unused: Size = 0,
}

pub data Report { site: Size, reads: Int, writes: Int }

// A change that could be made, and where it would leave the copies.
pub data Choice { kind: Kind, site: Size, neighbor: Size, holders: Set<Size> }

// Makes a tree of up to `most` sites. Each new site is linked to an earlier one.
pub fn World.random(edit rng: Rng, most: Size) -> World {
  size = 1 + rng.below(most)
  names = List.filled_by(size, site => "s{site}")
  var links = List<Link>(), from_first = List.filled(1, Set<Size>())
  for site in 1..size {
    earlier = if rng.below(2) == 0 { site - 1 } else { rng.below(site) }
    (a, b) = if rng.below(2) == 0 { (site, earlier) } else { (earlier, site) }
    from_first.push(from_first[earlier].union(Set.of([links.size])))
    links.push(Link { a: names[a], b: names[b], cost: 1 + rng.below(9) })
  }

  paths = from_first.map(a => from_first.map(b => a.union(b).difference(a.intersection(b))))
  World { names, links, paths }
}

// The planner gets the sites and links in another order, so that any site may be its root.
pub fn World.planner(self, edit rng: Rng) -> Planner {
  var names = copy @names, links = copy @links
  rng.shuffle(edit names)
  rng.shuffle(edit links)
  for leaf in 0..@unused {
    names.push("unused {leaf}")
    links.push(Link { a: "unused {leaf}", b: @names[leaf % @names.size], cost: 1 })
  }

  Planner.new(names, links)
}

// The counts are small, so that ties are common.
pub fn World.random_report(self, edit rng: Rng) -> Report {
  Report { site: rng.below(@names.size), reads: rng.below(2) * rng.below(9), writes: rng.below(4) }
}

pub fn World.site(self, name: Str) -> Size {
  @names.find_where(each => each == name) else panic("no such site")
}

pub fn World.names_of(self, sites: Set<Size>) -> List<Text> {
  sites.map(site => @names[site]).sorted()
}

pub fn World.are_neighbors(self, a: Size, b: Size) -> Bool { @paths[a][b].size == 1 }

// Whether there's a copy, and no path between two of them passes a site without one.
pub fn World.is_region(self, sites: Set<Size>) -> Bool {
  sites.size > 0 and sites.all(a => sites.all(b => @paths[a][b].all(link => {
    sites.has(@site(@links[link].a)) and sites.has(@site(@links[link].b))
  })))
}

pub fn World.all_regions(self) -> List<Set<Size>> {
  sites = List.filled_by(@names.size, site => Size(site))
  List
    .filled_by(1 << sites.size, bits => Set.of(sites.filter(site => (bits >> site) & 1 == 1)))
    .filter(subset => @is_region(subset))
}

pub fn World.cost(self, holders: Set<Size>, reports: [Report], rent: Int = 0) -> Int {
  rent * holders.size + reports.sum(report => {
    paths = holders.map(holder => @paths[report.site][holder])
    to_nearest = paths.map(path => @price(path)).min() else panic("no copies")
    var to_all = Set<Size>()
    for path in paths { to_all.add_all(path) }
    report.reads * to_nearest + report.writes * @price(to_all)
  })
}

// Tries each kind of change in both directions of every link, and keeps those that leave a copy at
// every pin.
pub fn World.choices(self, holders: Set<Size>, pins: Set<Size>) -> List<Choice> {
  var choices = List<Choice>()
  for site, _ in @names {
    for neighbor in holders {
      if not @are_neighbors(site, neighbor) { continue }
      one = Set<Size>.of([site])
      if not holders.has(site) {
        choices.push(Choice { kind: :expand, site, neighbor, holders: holders.union(one) })
        if holders.size == 1 {
          choices.push(Choice { kind: :move, site, neighbor, holders: one })
        }
      } else if @is_region(holders.difference(one)) {
        choices.push(Choice { kind: :contract, site, neighbor, holders: holders.difference(one) })
      }
    }
  }

  choices.filter(choice => choice.holders.has_all(pins))
}

pub fn World.distance(self, a: Size, b: Size) -> Int { @price(@paths[a][b]) }

fn World.price(self, links: Set<Size>) -> Int { links.keys().sum(link => @links[link].cost) }

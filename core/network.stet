// Checks that the user's sites and links are a tree, and translates between names and numbers.

import ./tree { LinkCost, Site, Tree }

// A link works in both directions, and each message that crosses it pays its cost.
pub data Link { a: Text, b: Text, cost: Int }

pub type NetworkError =
  | no_sites
  | repeated_site(Text)
  | unknown_site(Text)
  | cost_below_one(Link)
  | total_cost_too_large
  | cycle(Link)
  | unreachable(Text)

NetworkError is Shown {
  fn text(self) -> Text {
    match self {
      :no_sites => "a network needs at least one site"
      :repeated_site(name) => "the site {name} is listed twice"
      :unknown_site(name) => "a link names {name}, which isn't one of the sites"
      :cost_below_one(link) => "the link from {link.a} to {link.b} has to cost at least 1"
      :total_cost_too_large => "the links' costs add up to more than {Int.max_value()}"
      :cycle(link) => "the link from {link.a} to {link.b} is part of a cycle"
      :unreachable(name) => "no links lead from the first site to {name}"
    }
  }
}

pub type Network {
  pub readonly tree: Frozen<Tree>,
  pub readonly total_cost: Int,
  names: List<Text>,
  numbers: Map<Text, Site>,
}

// Numbers the sites breadth first, starting from the first one that's listed.
pub fn Network.new(sites: [Text], links: [Link]) -> Network fails NetworkError {
  root = sites.first() else fail :no_sites
  links_at = links_by_site(sites, links)
  total_cost = checked_total_cost(links)

  var tree = Tree.new(), names: List<Text> = [root], numbers = Map<Text, Site>()
  var is_followed = List.filled(links.size, false)
  numbers[root] = 0
  for site in 0..sites.size {
    if site == names.size { break }
    name = copy names[site]
    for index in links_at[name] {
      if replace(edit is_followed[index], true) { continue }
      link = links[index]
      other = if link.a == name { link.b } else { link.a }
      if numbers.has(other) { fail :cycle(link) }
      numbers[other] = names.size
      names.push(other)
      tree.add_site(site, LinkCost(link.cost))
    }
  }

  if sites.first_where(name => not numbers.has(name)) is some(name) { fail :unreachable(name) }
  Network { tree: Frozen.of(tree), total_cost, names, numbers }
}

pub fn Network.find(self, name: Str) -> Site? { try @numbers.get(name) }

pub fn Network.name(self, site: Site) -> Str { @names[site] }

// Returns the positions in `links` of each site's links.
fn links_by_site(sites: [Text], links: [Link]) -> Map<Text, List<Size>> fails NetworkError {
  var links_at = Map<Text, List<Size>>()
  for name in sites {
    if links_at.has(name) { fail :repeated_site(name) }
    links_at[name] = []
  }

  for index, link in links {
    for name in [link.a, link.b] {
      edit indexes = links_at.get(name) else fail :unknown_site(name)
      indexes.push(index)
    }
  }

  links_at
}

fn checked_total_cost(links: [Link]) -> Int fails NetworkError {
  var total = 0
  for link in links {
    if link.cost < 1 { fail :cost_below_one(link) }
    total = total.checked_add(link.cost) else fail :total_cost_too_large
  }

  total
}

// Checks that the user's sites and links are a tree, and translates between names and numbers.

part network_proof

import ./tree { LinkCost, Site, Tree }

// A link works in both directions, and each message that crosses it pays its cost.
pub data Link { a: Text, b: Text, cost: Int }

pub type NetworkError =
  | no_sites
  | repeated_site(Text)
  | unknown_site(Text)
  | cost_below_one(Link)
  | total_cost_too_large
  | cycle(Link)
  | unreachable(Text)

NetworkError is Shown {
  fn text(self) -> Text {
    match self {
      :no_sites => "a network needs at least one site"
      :repeated_site(name) => "the site {name} is listed twice"
      :unknown_site(name) => "a link names {name}, which isn't one of the sites"
      :cost_below_one(link) => "the link from {link.a} to {link.b} has to cost at least 1"
      :total_cost_too_large => "the links' costs add up to more than {Int.max_value()}"
      :cycle(link) => "the link from {link.a} to {link.b} is part of a cycle"
      :unreachable(name) => "no links lead from the first site to {name}"
    }
  }
}

pub type Network {
  pub readonly tree: Frozen<Tree>,
  pub readonly total_cost: Int,
  names: List<Text>,
  numbers: Map<Text, Site>,
}
  claim @names.size == @tree.size() and are_inverses(@names, @numbers)
  claim @total_cost == @tree.total_cost()

// The sites in the order of their numbers, since ties are broken by those.
pub data SavedNetwork { root: Text, others: List<SavedSite> }
pub data SavedSite { name: Text, parent: Site, cost: LinkCost }

// Numbers the sites breadth first, starting from the first one that's listed.
pub fn Network.new(sites: [Text], links: [Link]) -> Network fails NetworkError {
  // The tree has the sites and links that it was given, and no others.
  claim if succeeds {
    every name: Text { (result.number_of(name) is not none) == sites.has(name) }
  }

  claim if succeeds {
    every link in links { is_in_tree(link, result.tree, result.numbers) }
  }

  claim if succeeds {
    every site in 1..result.tree.size() {
      links.any(link => is_link_above(link, site, result.tree, result.names))
    }
  }

  claim if succeeds { result.total_cost == links.sum(link => link.cost) }

  root = sites.first() else fail :no_sites
  links_at = links_by_site(sites, links)
  total_cost = checked_total_cost(links)

  var tree = Tree.new(), names: List<Text> = [root], numbers = Map<Text, Site>()
  var is_followed = List.filled(links.size, false)
  numbers[root] = 0
  for site in 0..sites.size {
    invariant is_built_so_far(tree, names, numbers, sites, links, is_followed)
    invariant site <= names.size and are_all_followed(names[..site], links, is_followed)

    if site == names.size { break }
    name = copy names[site]
    for done, index in links_at[name] {
      invariant is_built_so_far(tree, names, numbers, sites, links, is_followed)
      invariant site < names.size and names[site] == name
      invariant are_all_followed(names[..site], links, is_followed)
      invariant every at in 0..done { is_followed[links_at[name][at]] }

      proof follows_one_more(links, is_followed, index)
      if replace(edit is_followed[index], true) { continue }
      link = links[index]
      other = if link.a == name { link.b } else { link.a }
      if numbers.has(other) { fail :cycle(link) }
      numbers[other] = names.size
      names.push(other)
      tree.add_site(site, LinkCost(link.cost))
    }
  }

  // There are no more names than sites, so the loop has visited them all.
  proof are_no_more(names, numbers, sites)
  prove are_all_followed(names, links, is_followed)

  if sites.first_where(name => not numbers.has(name)) is some(name) { fail :unreachable(name) }
  prove every index in 0..links.size { is_followed[index] }
  Network { tree: Frozen.of(tree), total_cost, names, numbers }
}

pub fn Network.save(self) -> SavedNetwork {
  claim @is_saved_as(result)

  others = List.filled_by(@names.size - 1, at => SavedSite {
    name: @names[at + 1],
    parent: @tree.parent(at + 1),
    cost: @tree.link_cost(at + 1),
  })

  SavedNetwork { root: @names[0], others }
}

// Returns none unless some network would be saved as this.
pub fn Network.restore(saved: SavedNetwork) -> Network? {
  claim if result is some(network) { network.is_saved_as(saved) }
  claim every original: Network {
    if original.is_saved_as(saved) { result is not none }
  }

  var tree = Tree.new(), names: List<Text> = [saved.root], numbers = Map<Text, Site>()
  var total_cost = 0
  numbers[saved.root] = 0
  prove every original: Network {
    if original.is_saved_as(saved) { original.total_cost == saved.others.sum(each => each.cost) }
  }

  for at, site in saved.others {
    invariant are_inverses(names, numbers) and total_cost == tree.total_cost()
    invariant are_saved_as(tree, names, saved.root, saved.others[..at])
    invariant total_cost == saved.others[..at].sum(each => each.cost)

    if site.parent >= tree.size() or numbers.has(site.name) { return none }
    total_cost = try total_cost.checked_add(site.cost)
    numbers[site.name] = names.size
    names.push(site.name)
    tree.add_site(site.parent, site.cost)
  }

  Network { tree: Frozen.of(tree), total_cost, names, numbers }
}

pub spec fn Network.is_saved_as(self, saved: SavedNetwork) -> Bool {
  are_saved_as(@tree, @names, saved.root, saved.others)
}

// Whether the two have the same tree, with the same name and number for each site.
pub spec fn Network.is_same_as(self, other: Network) -> Bool {
  identical(@tree, other.tree)
    and @total_cost == other.total_cost
    and @names == other.names
    and every name: Text { @numbers.get(name) == other.numbers.get(name) }
}

pub proof fn save_decides(a: Network, b: Network, saved: SavedNetwork) {
  require a.is_saved_as(saved), b.is_saved_as(saved)

  claim a.is_same_as(b)

  tree.shape_decides(a.tree, b.tree)
}

spec fn are_saved_as(tree: Tree, names: [Text], root: Text, others: [SavedSite]) -> Bool {
  tree.size() == others.size + 1
    and names.size == tree.size()
    and names[0] == root
    and every at, site in others {
      site.name == names[at + 1]
        and site.parent == tree.parent(at + 1)
        and site.cost == tree.link_cost(at + 1)
    }
}

pub fn Network.find(self, name: Str) -> Site? { try @numbers.get(name) }

// Claims use this, since a proof's strings can be longer than any that `find` could be given.
pub spec fn Network.number_of(self, name: Str) -> Site? { try @numbers.get(name) }

pub fn Network.name(self, site: Site) -> Str {
  proved require site < @tree.size()

  @names[site]
}

pub spec fn Network.name_of(self, site: Int) -> Text { @names.get(site) else "" }

// Each site has one name and one number.
spec fn are_inverses(names: [Text], numbers: Map<Text, Site>) -> Bool {
  (every site, name in names { numbers.get(name) is some(number) and number == site })
    and every name, site in numbers { site < names.size and names[site] == name }
}

// Whether the link's ends are neighbors in the tree, at the link's cost.
spec fn is_in_tree(link: Link, tree: Tree, numbers: Map<Text, Site>) -> Bool {
  numbers.get(link.a) is some(a)
    and numbers.get(link.b) is some(b)
    and tree.has_link(a, b)
    and tree.link_cost(max(a, b)) == link.cost
}

// Whether the link is the one between `site` and its parent.
spec fn is_link_above(link: Link, site: Int, tree: Tree, names: [Text]) -> Bool {
  if not 0 < site < tree.size() or names.size != tree.size() { return false }
  (below, above) = (names[site], names[tree.parent(site)])
  (link.a == below and link.b == above) or (link.a == above and link.b == below)
}

// Returns the positions in `links` of each site's links.
fn links_by_site(sites: [Text], links: [Link]) -> Map<Text, List<Size>> fails NetworkError {
  claim if succeeds {
    has_keys(result, sites) and is_index_of(result, links, links.size)
  }

  var links_at = Map<Text, List<Size>>()
  for at, name in sites {
    invariant has_keys(links_at, sites[..at]) and is_index_of(links_at, links, 0)

    if links_at.has(name) { fail :repeated_site(name) }
    links_at[name] = []
  }

  for index, link in links {
    invariant has_keys(links_at, sites) and is_index_of(links_at, links, index)

    for name in [link.a, link.b] {
      edit indexes = links_at.get(name) else fail :unknown_site(name)
      indexes.push(index)
    }
  }

  links_at
}

fn checked_total_cost(links: [Link]) -> Int fails NetworkError {
  claim if succeeds {
    result == links.sum(link => link.cost) and every link in links { link.cost >= 1 }
  }

  var total = 0
  for link in links {
    if link.cost < 1 { fail :cost_below_one(link) }
    total = total.checked_add(link.cost) else fail :total_cost_too_large
  }

  total
}

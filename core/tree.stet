// The shape of a network, with numbers for its sites.
//
// Site 0 is the root, and every other site has a higher number than its parent. So a link can be
// named by its higher end, and counting down visits children before their parents.

pub type Site = Size

// A free link would hold copies back for good, since no change across it could save anything.
pub type LinkCost = Int where it >= 1

// The root has no link above it, so its parent and its cost mean nothing.
data Node { parent: Site, cost: LinkCost, neighbors: List<Site> }

pub type Tree { nodes: List<Node> }
  claim @nodes.size > 0
  claim every site in 1..@nodes.size { @nodes[site].parent < site }
  // Each site's neighbors are its parent and its children.
  claim every site, node in @nodes {
    every other in node.neighbors { are_linked(@nodes, site, other) }
  }
  claim every site, node in @nodes {
    every other in 0..@nodes.size {
      if are_linked(@nodes, site, other) { node.neighbors.has(other) }
    }
  }
  // These leave just one way to store each shape.
  claim @nodes[0].parent == 0 and @nodes[0].cost == 1
  claim every node in @nodes { node.neighbors.strictly_sorted((a, b) => a < b) }

// Returns a tree that has only its root.
pub fn Tree.new() -> Tree { Tree { nodes: [Node { parent: 0, cost: 1, neighbors: [] }] } }

// Adds a child of `parent`, which gets the next number.
pub fn Tree.add_site(edit self, parent: Site, cost: LinkCost) {
  require parent < @size()

  spec added = (old self).size()

  claim @size() == added + 1 and @parent(added) == parent and @link_cost(added) == cost
  claim @total_cost() == (old self).total_cost() + cost
  claim every other in 0..added {
    @parent(other) == (old self).parent(other) and @link_cost(other) == (old self).link_cost(other)
  }

  site = @nodes.size
  @nodes[parent].neighbors.push(site)
  @nodes.push(Node { parent, cost, neighbors: [parent] })
}

pub fn Tree.size(self) -> Size { @nodes.size }

pub fn Tree.parent(self, site: Site) -> Site {
  require site < @size()

  @nodes[site].parent
}

pub fn Tree.neighbors(self, site: Site) -> [Site] {
  require site < @size()

  @nodes[site].neighbors
}

// Returns the cost of the link between a site and its parent.
pub fn Tree.link_cost(self, site: Site) -> LinkCost {
  require site < @size()

  @nodes[site].cost
}

// Whether both numbers are sites, and a link joins them.
pub fn Tree.are_neighbors(self, a: Site, b: Site) -> Bool {
  claim result == @has_link(a, b)

  a != b and max(a, b) < @size() and @parent(max(a, b)) == min(a, b)
}

// What it costs to cross every link once.
pub spec fn Tree.total_cost(self) -> Int { range_list(1, @nodes.size).sum(link => @cost_of(link)) }

pub spec fn Tree.cost_of(self, link: Int) -> Int {
  if 0 < link < @nodes.size { @nodes[link].cost } else { 0 }
}

pub spec fn Tree.has_link(self, a: Int, b: Int) -> Bool { are_linked(@nodes, a, b) }

spec fn are_linked(nodes: [Node], a: Int, b: Int) -> Bool {
  (0 <= a < b < nodes.size and nodes[b].parent == a)
    or (0 <= b < a < nodes.size and nodes[a].parent == b)
}

// Whether `site` is `ancestor` or one of its descendants.
pub spec fn Tree.is_under(self, site: Int, ancestor: Int) -> Bool {
  decreases max(site, 0)
  claim if result { ancestor <= site }

  site == ancestor or (0 < site < @nodes.size and @is_under(@nodes[site].parent, ancestor))
}

// This is why a count under the root is a count of the whole tree.
pub proof fn all_are_under_root(tree: Tree, site: Int) {
  require 0 <= site < tree.size()
  decreases site

  claim tree.is_under(site, 0)

  if site > 0 { all_are_under_root(tree, tree.parent(site)) }
}

pub proof fn link_is_within_total(tree: Tree, link: Int) {
  require 0 < link < tree.size()

  claim tree.link_cost(link) <= tree.total_cost()

  sum_without(range_list(1, tree.size()), link - 1, each => tree.cost_of(each))
}

pub proof fn shape_decides(a: Tree, b: Tree) {
  require a.size() == b.size()
  require every site in 1..a.size() {
    a.parent(site) == b.parent(site) and a.link_cost(site) == b.link_cost(site)
  }

  claim identical(a, b)

  prove every site in 0..a.size() {
    identical(a.nodes[site].neighbors, b.nodes[site].neighbors)
  } by {
    prove every other in a.nodes[site].neighbors { b.nodes[site].neighbors.has(other) }
    prove every other in b.nodes[site].neighbors { a.nodes[site].neighbors.has(other) }
    same_members_sorted(a.nodes[site].neighbors, b.nodes[site].neighbors, (x, y) => x < y)
  }
}

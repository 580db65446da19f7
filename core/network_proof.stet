// What's true partway through reading a network.

part of network

spec fn has_keys(links_at: Map<Text, List<Size>>, sites: [Text]) -> Bool {
  every name: Text { links_at.has(name) == sites.has(name) }
}

// Whether each of the first `done` links is listed at its two ends, and nothing else is listed.
spec fn is_index_of(links_at: Map<Text, List<Size>>, links: [Link], done: Int) -> Bool {
  done <= links.size
    and (every name, indexes in links_at {
      every index in indexes {
        index < done and (links[index].a == name or links[index].b == name)
      }
    })
    and every index in 0..done {
      is_listed(links_at, links[index].a, index) and is_listed(links_at, links[index].b, index)
    }
}

spec fn is_listed(links_at: Map<Text, List<Size>>, name: Text, index: Int) -> Bool {
  links_at.get(name) is some(indexes) and any each in indexes { each == index }
}

// Whether the tree is made of some of the sites, and of just the links that have been followed.
spec fn is_built_so_far(
  tree: Tree,
  names: [Text],
  numbers: Map<Text, Site>,
  sites: [Text],
  links: [Link],
  is_followed: [Bool],
) -> Bool {
  names.size == tree.size()
    and is_followed.size == links.size
    and are_inverses(names, numbers)
    and (every name in names { sites.has(name) })
    and (every index, link in links {
      if is_followed[index] { is_in_tree(link, tree, numbers) }
    })
    and (every site in 1..tree.size() { links.any(link => is_link_above(link, site, tree, names)) })
    and tree.total_cost() == cost_followed(links, is_followed)
}

spec fn cost_followed(links: [Link], is_followed: [Bool]) -> Int {
  range_list(0, links.size).sum(at => if is_followed.get(at) == true { links[at].cost } else { 0 })
}

proof fn follows_one_more(links: [Link], is_followed: [Bool], index: Int) {
  require is_followed.size == links.size, 0 <= index < links.size

  claim cost_followed(links, is_followed.with_item_at(index, true))
    == cost_followed(links, is_followed) + if is_followed[index] { 0 } else { links[index].cost }
}

// Whether every link at one of these sites has been followed.
spec fn are_all_followed(visited: [Text], links: [Link], is_followed: [Bool]) -> Bool {
  is_followed.size == links.size and every name in visited {
    every index, link in links {
      if link.a == name or link.b == name { is_followed[index] }
    }
  }
}

proof fn are_no_more(names: [Text], numbers: Map<Text, Site>, sites: [Text]) {
  require are_inverses(names, numbers), every name in names { sites.has(name) }

  claim names.size <= sites.size

  pigeonhole(names, name => name, sites)
}

// Small trees and regions for the tests in this folder.

import ./region { Region }
import ./tree { Site, Tree }

// The first parent is that of site 1. Every link has the same cost.
pub fn tree_of(parents: [Site], cost: Int = 1) -> Frozen<Tree> {
  var tree = Tree.new()
  for parent in parents { tree.add_site(parent, cost) }
  Frozen.of(tree)
}

// 0 - 1 - 3
// |   |
// 2   4
pub fn five_sites() -> Frozen<Tree> { tree_of([0, 0, 1, 1]) }

// Copies at some of the five sites.
pub fn region_of(sites: [Site]) -> Region { Region.of(five_sites(), sites) else panic("has a gap") }

// What it costs to ship and to keep an object, and the limits that keep its costs within an Int.

import ./demand { can_be_priced }
import ./tree { Tree }

// Sending the object over a link costs as much as `size` requests, and each copy costs `rent` in
// each period.
pub data Terms { size: Int = 0, rent: Int = 0 }

// Whether every price fits in an Int, and so does the cost of a period with this many requests.
pub spec fn Terms.allow(self, requests: Int, tree: Tree) -> Bool {
  can_be_priced(@size, tree) and can_be_charged(requests, @rent, tree)
}

// Whether a period would cost no more than an Int holds, even if each request crossed every link
// and every site had a copy.
pub spec fn can_be_charged(requests: Int, rent: Int, tree: Tree) -> Bool {
  can_be_priced(requests, tree)
    and rent >= 0
    and requests * tree.total_cost() + rent * tree.size() <= Int.max_value()
}

// Returns the most requests that a period can have at this rent.
pub fn most_requests(tree: Tree, total_cost: Int, rent: Int) -> Int {
  proved require total_cost == tree.total_cost(), can_be_charged(0, rent, tree)

  claim every requests: Int {
    can_be_charged(requests, rent, tree) == (0 <= requests <= result)
  }

  // With no links, requests cost nothing.
  if total_cost == 0 { return Int.max_value() }
  (Int.max_value() - rent * tree.size()) / total_cost
}

// Returns the most rent that a period with this many requests can have.
pub fn most_rent(tree: Tree, total_cost: Int, requests: Int) -> Int {
  proved require total_cost == tree.total_cost(), can_be_priced(requests, tree)

  claim every rent: Int {
    can_be_charged(requests, rent, tree) == (0 <= rent <= result)
  }

  (Int.max_value() - requests * total_cost) / tree.size()
}

// What each of an object's possible changes has saved toward its price.

import ./cost { Change, Kind }
import ./demand { can_be_priced }
import ./region { Region }
import ./tree { Site, Tree, link_is_within_total }

pub data Credit { change: Change, amount: Int }

// A credit of 0 has no entry. A possible change's kind and site decide its anchor, so the key
// leaves that out, and a step can find a contraction without searching a hub's neighbors.
pub type Credits { entries: Map<(Kind, Site), Credit> = Map() }
  claim every key, credit in @entries { key == key_of(credit.change) and credit.amount > 0 }

fn key_of(change: Change) -> (Kind, Site) { (change.kind, change.site) }

// What it costs to send the object over the change's link.
pub spec fn price_of(tree: Tree, size: Int, change: Change) -> Int {
  size * tree.cost_of(max(change.site, change.anchor))
}

pub fn price(tree: Tree, size: Int, change: Change) -> Int {
  proved require tree.has_link(change.site, change.anchor), can_be_priced(size, tree)

  claim result == price_of(tree, size, change) and result >= 0

  link = max(change.site, change.anchor)
  proof link_is_within_total(tree, link)
  size * tree.link_cost(link)
}

// Adds a period's saving to a credit, and keeps the result between 0 and the price.
pub fn next_credit(credit: Int, saving: Int, price: Int) -> Int {
  proved require credit >= 0, price >= 0

  claim result == min(max(credit + saving, 0), price)

  // The sum may not fit in an Int.
  if saving >= price - credit { price } else { max(credit + saving, 0) }
}

pub fn Credits.new() -> Credits {
  claim result.are_empty()

  Credits {}
}

pub spec fn Credits.are_empty(self) -> Bool {
  every change: Change { @amount(change) == 0 }
}

// Returns none unless each credit is above 0, and is for a different change that fits the region.
pub fn Credits.restore(region: Region, saved: [Credit]) -> Credits? {
  claim (result is not none)
    == (saved.all_distinct(each => each.change)
      and every each in saved { each.amount > 0 and each.change.fits(region) })
  claim if result is some(credits) { credits.fit(region) and credits.are_listed_in(saved) }

  var credits = Credits.new()
  if saved.is_empty() { return credits }

  ends = region.ends()
  for at, each in saved {
    invariant credits.fit(region) and credits.are_listed_in(saved[..at])

    if not each.change.is_possible(region, ends) { return none }
    if each.amount <= 0 or credits.amount(each.change) > 0 { return none }
    credits.put(proof_only(region), each.change, each.amount)
  }

  credits
}

pub fn Credits.amount(self, change: Change) -> Int {
  claim result >= 0

  credit = @entries.get(key_of(change)) else return 0
  if credit.change == change { credit.amount } else { 0 }
}

// Returns each credit that's above 0.
pub fn Credits.list(self) -> List<Credit> {
  claim @are_listed_in(result)

  @entries.values()
}

// The map's order depends on when it was last rebuilt, which a restart can change, so a save sorts
// the credits.
pub fn Credits.save(self) -> List<Credit> {
  claim @are_listed_in(result)

  @list().sorted_by(each => (Int(each.change.kind), each.change.site))
}

pub spec fn Credits.are_listed_in(self, credits: [Credit]) -> Bool {
  (every each in credits { each.amount > 0 and @amount(each.change) == each.amount })
    and credits.all_distinct(each => each.change)
    and every change: Change {
      if @amount(change) > 0 { credits.any(each => each.change == change) }
    }
}

// Whether only changes that can be made to the region have credit.
pub spec fn Credits.fit(self, region: Region) -> Bool {
  every change: Change {
    if @amount(change) > 0 { change.fits(region) }
  }
}

pub spec fn Credits.are_within_prices(self, tree: Tree, size: Int) -> Bool {
  every change: Change { @amount(change) <= price_of(tree, size, change) }
}

pub fn Credits.put(edit self, region: ProofOnly<Region>, change: Change, amount: Int) {
  proved require @fit(region), change.fits(region), amount > 0

  claim every other: Change {
    @amount(other) == if other == change { amount } else { (old self).amount(other) }
  }

  @entries[key_of(change)] = Credit { change, amount }
}

// Forgets the changes that can't be made once `site` is given a copy from `anchor`.
pub fn Credits.forget_for_copy(edit self, before: Region, site: Site, anchor: Site) {
  proved require @fit(before), before.can_add(site, anchor)

  claim every after: Region {
    if Change { kind: :expand, site, anchor }.turns(before, after) {
      @are_kept_for(after, old self)
    }
  }

  @entries.swap_remove((:expand, site))
  @entries.swap_remove((:contract, anchor))
  @forget_moves(before, anchor)
}

// Forgets the changes that can't be made once the copy at `site` is dropped.
pub fn Credits.forget_for_drop(edit self, before: Region, site: Site, anchor: Site) {
  proved require @fit(before), before.can_remove(site, anchor)

  claim every after: Region {
    if Change { kind: :contract, site, anchor }.turns(before, after) {
      @are_kept_for(after, old self)
    }
  }

  // A drop ends just the changes that involve its site. Without this step, the proof is slow.
  prove every after: Region {
    every change: Change {
      if Change { kind: :contract, site, anchor }.turns(before, after) and change.fits(before) {
        change.fits(after) == (change.site != site and change.anchor != site)
      }
    }
  } by {
    cases change.kind
  }

  @entries.swap_remove((:contract, site))
  @entries.swap_remove((:contract, anchor))

  // A hub may have thousands of neighbors, or of credits, so this looks through whichever is fewer.
  neighbors = before.tree.neighbors(site)
  if @entries.size <= neighbors.size {
    @entries.retain((_, credit) => credit.change.anchor != site)
  } else {
    spec start = self
    for at, neighbor in neighbors {
      invariant every change: Change {
        @amount(change)
          == if change.kind == :expand and neighbors[..at].has(change.site) {
            0
          } else {
            start.amount(change)
          }
      }

      @entries.swap_remove((:expand, neighbor))
    }
  }
}

// Forgets the changes that can't be made once the copy at `site` is pinned.
pub fn Credits.forget_for_pin(edit self, before: Region, site: Site) {
  proved require @fit(before), before.has(site)

  claim every after: Region {
    if after.differs_only_in_pin(site, before) and after.is_pinned(site) {
      @are_kept_for(after, old self)
    }
  }

  @entries.swap_remove((:contract, site))
  @forget_moves(before, site)
}

// Only a lone copy can move, so this looks through no other's credits.
fn Credits.forget_moves(edit self, region: Region, from: Site) {
  if region.has_only(from) { @entries.retain((_, credit) => credit.change.kind != :move) }
}

// Whether each change that fits the region has the credit that it had, and no other has any.
pub spec fn Credits.are_kept_for(self, region: Region, before: Credits) -> Bool {
  every change: Change {
    @amount(change) == if change.fits(region) { before.amount(change) } else { 0 }
  }
}

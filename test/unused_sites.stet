// Draws small trees, and objects with all kinds of copies, pins, terms, reports and credits. Adding
// sites that those objects have nothing to do with mustn't change their plans, or slow them down.

import copies { Link, Planner, Review }
import random

const used = 30
const unused = 200_000
const objects = 20_000

// This is dozens of times what a period should take, and far less than a visit to every site would.
const time_limit = 1s

// The first `used` sites depend only on the seed, and any of them may be listed first. The others
// hang from those, either directly, which makes hubs, or from each other.
fn network(seed: u64, size: Int) -> (Planner, List<Int>) {
  var rng = random.new(seed)
  first = rng.below(used)
  hubs = if rng.below(2) == 0 { used } else { size }
  parents = List.filled_by(size, site => rng.below(site.clamp(1, hubs)))
  links = List.filled_by(size - 1, at => {
    Link { a: "{at + 1}", b: "{parents[at + 1]}", cost: 1 + at % 3 }
  })

  (Planner.new(List.filled_by(size, at => "{(first + at) % size}"), links), parents)
}

// Returns each period's review, or none as soon as one takes too long.
fn history(seed: u64, size: Int) -> List<Review>? {
  (empty, parents) = network(seed, size)
  var planner = empty, rng = random.new(seed), reviews = List<Review>()
  names = List.filled_by(objects, object => "{object}")
  for name in names {
    home = rng.below(used)
    sites = [home, parents[home], parents[parents[home]]].map(site => "{site}")
    planner.add(name, sites[..1 + rng.below(3)])
    planner.set_size(name, rng.below(2) * rng.below(9))
    planner.set_rent(name, rng.below(2) * rng.below(5))
    if rng.below(4) == 0 { planner.pin(name, "{home}") }
  }

  for _ in 0..4 {
    for name in names {
      for _ in 0..rng.below(4) {
        planner.report(name, "{rng.below(used)}", rng.below(9), rng.below(2) * rng.below(4))
      }
    }

    start = Clock.monotonic()
    reviews.push(planner.end_period())
    time = Clock.monotonic() - start
    if time > time_limit {
      Console.print("with seed {seed}, a period on {size} sites took {time}")
      return none
    }

    for name in names {
      while planner.next_step(name) is some(step) { planner.confirm(step) }
    }
  }

  reviews
}

fn main() -> u8 {
  for seed in 0..8 {
    without = history(u64(seed), used) else return 1
    with_unused = history(u64(seed), used + unused) else return 1
    if with_unused != without {
      Console.print("with seed {seed}, the unused sites changed a plan")
      return 1
    }
  }

  0
}

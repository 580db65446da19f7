// Checks that no call can tell a restored Planner from the one that was saved.

import copies { Credit, Link, Planner, Problem, Review, Step }
import random
import ./model { World }
import ./odds { draw }

type Call =
  | add
  | remove
  | report
  | end_period
  | confirm
  | give_up
  | copies
  | set_size
  | set_rent
  | objects
  | account
  | pin
  | unpin
  | pins
  | next_step

const odds_of_calls: List<(Call, Int)> = [
  (:add, 2),
  (:remove, 1),
  (:report, 5),
  (:end_period, 1),
  (:confirm, 4),
  (:give_up, 1),
  (:copies, 1),
  (:set_size, 1),
  (:set_rent, 1),
  (:objects, 1),
  (:account, 2),
  (:pin, 2),
  (:unpin, 1),
  (:pins, 1),
  (:next_step, 1),
]

type Answer =
  | done
  | refused(Problem)
  | reviewed(Review)
  | held_at(List<Text>)
  | next(Step?)
  | listed(List<Text>)
  | account(size: Int, rent: Int, credits: List<Credit>)

// Makes one call, which depends only on the seed and on the planner's answers.
fn call(edit planner: Planner, world: World, seed: u64) -> Answer fails Problem {
  var rng = random.new(seed)
  object = "o{rng.below(5)}"
  match draw(edit rng, odds_of_calls) {
    :add => {
      holders = rng.choice(world.all_regions()) else panic("every site is a region")
      var sites = world.names_of(holders)
      rng.shuffle(edit sites)
      planner.add(object, sites)
    }
    :remove => planner.remove(object)
    :report => {
      report = world.random_report(edit rng)
      reads = if rng.below(20) == 0 { planner.request_limit() - 4 } else { report.reads }
      planner.report(object, world.names[report.site], reads, report.writes)
    }
    :end_period => return :reviewed(planner.end_period())
    :confirm => if planner.next_step(object) is some(step) { planner.confirm(step) }
    :give_up => if planner.next_step(object) is some(step) { planner.give_up(step) }
    :copies => return :held_at(planner.copies(object))
    :set_size => planner.set_size(object, rng.below(12))
    :set_rent => planner.set_rent(object, rng.below(2) * rng.below(9))
    :objects => return :listed(planner.objects())
    :account => return :account(planner.size(object), planner.rent(object), planner.credits(object))
    :pin => planner.pin(object, world.names[rng.below(world.names.size)])
    :unpin => planner.unpin(object, world.names[rng.below(world.names.size)])
    :pins => return :held_at(planner.pins(object))
    :next_step => return :next(planner.next_step(object))
  }

  :done
}

fn answer_to(edit planner: Planner, world: World, seed: u64) -> Answer {
  call(edit planner, world, seed) catch problem { :refused(problem) }
}

test "a planner that's restored before every call answers as one that never stopped" (seed: u64) {
  var rng = random.new(seed)
  world = World.random(edit rng, 6)
  var original = world.planner(edit rng)
  var restored = copy original
  for _ in 0..310 {
    restored = Planner.restore(restored.save())
    next = u64(rng.below(1 << 32))
    expect answer_to(edit restored, world, next) == answer_to(edit original, world, next)
    expect restored.save() == original.save()
  }
}

fn expect_names_survive(site: Str, object: Str) {
  other = "{site} "
  var planner = Planner.new([site, other], [Link { a: site, b: other, cost: 1 }])
  planner.add(object, [site])
  planner.report(object, other, reads: 1)
  _ = planner.end_period()

  restored = Planner.restore(planner.save())
  expect restored.copies(object) == [site]
  expect restored.next_step(object) == Step { object, period: 1, action: :copy_to(other, site) }
}

test "any names survive a restart" (site: Text, object: Text) { expect_names_survive(site, object) }

test "so do empty, unprintable and long ones" {
  name: Text = each("", "\u{0}", "\r\n\"\\", "e\u{301}\u{feff}\u{10ffff}", "x".repeat(70_000))
  expect_names_survive(name, name)
}

import copies { Credit, Link, Planner, Problem, Review, Step }
import random { Rng }
import ./model { World }

const objects: List<Text> = ["x", "y"]

// A user who follows the routine in README.md, and whose steps take time. Only the planner is lost
// in a restart. Steps that were begun carry on, and their answers may come late or twice.
data User {
  planner: Planner,
  holders: Map<Text, Set<Size>>,
  stored: List<u8> = [],
  next_in_store: List<Step> = [],
  under_way: List<Step> = [],
  has_happened: Map<Step, Bool> = Map(),
}

fn User.next_step(self, object: Str) -> Step? {
  @planner.next_step(object) catch _ { none }
}

fn User.has_begun(self, step: Step) -> Bool { @under_way.has(step) or @has_happened.has(step) }

fn User.store(edit self) {
  @stored = @planner.save()
  @next_in_store = objects.filter_map(object => @next_step(object))
}

// Adds an object where it really is, unless the planner has it already.
fn User.add(edit self, world: World, object: Str) {
  @planner.add(object, world.names_of(@holders[object])) catch :repeated_object(_) {}
}

fn User.finish(edit self, world: World, step: Step, happens: Bool) {
  @has_happened[step] = happens
  if not happens { return }

  edit holders = @holders[step.object]
  match step.action {
    :copy_to(site, from) => {
      expect holders.has(world.site(from))
      holders.add(world.site(site))
    }
    :drop_at(site) => _ = holders.swap_remove(world.site(site))
  }
}

// The planner refuses an answer that's late or repeated.
fn User.answer(edit self, step: Step) {
  happened = @has_happened.get(step) else return
  (if happened { @planner.confirm(step) } else { @planner.give_up(step) }) catch _ {}
}

fn User.expect_no_harm(self, world: World, object: Str) {
  holders = @holders[object]
  expect world.is_region(holders)

  // Only a step that has yet to be answered can put the planner out of date.
  known = @planner.copies(object) catch _ { return }
  step = @next_step(object)
  if step is some(next) and @has_happened.get(next) == true { return }
  expect known == world.names_of(holders)
  if step?.action is some(:drop_at(site)) {
    expect not @planner.pins(object).has(site)
    expect holders.count(other => world.are_neighbors(world.site(site), other)) == 1
  }
}

test "no restart, pin, or removing and adding back loses a copy or drops one early" (seed: u64) {
  var rng = random.new(seed)
  world = World.random(edit rng, 4)
  var user = User {
    planner: world.planner(edit rng),
    holders: Map.of(objects, object => (object, Set<Size>.of([rng.below(world.names.size)]))),
  }

  user.store()
  for _ in 0..500 {
    object = objects[rng.below(objects.size)]
    match rng.below(25) {
      0..=3 => {
        user.add(world, object)
        report = world.random_report(edit rng)
        user.planner.report(object, world.names[report.site], report.reads, report.writes)
      }
      4 | 5 => _ = user.planner.end_period()
      6..=8 => user.store()
      9..=11 => if user.next_step(object) is some(step) and not user.has_begun(step) {
        if rng.below(8) == 0 {
          user.planner.give_up(step)
        } else if user.next_in_store.has(step) {
          user.under_way.push(step)
        }
      }
      12 | 13 => if not user.under_way.is_empty() {
        step = user.under_way.remove(rng.below(user.under_way.size))
        user.finish(world, step, happens: rng.below(4) > 0)
      }
      14..=16 => if user.next_step(object) is some(step) { user.answer(step) }
      17 => if rng.choice(user.has_happened.keys()) is some(step) { user.answer(step) }
      18 => user.planner.remove(object) catch _ {}
      19 => {
        user.add(world, object)
        user.planner.set_size(object, rng.below(2) * rng.below(5))
        user.planner.set_rent(object, rng.below(2) * rng.below(9))
      }
      // These take no notice of what's under way.
      20 | 21 => user.planner.pin(object, world.names[rng.below(world.names.size)]) catch _ {}
      22 | 23 => user.planner.unpin(object, world.names[rng.below(world.names.size)]) catch _ {}
      else => user.planner = Planner.restore(user.stored)
    }

    for each in objects { user.expect_no_harm(world, each) }
  }
}

type Answer =
  | done
  | refused(Problem)
  | reviewed(Review)
  | held_at(List<Text>)
  | next(Step?)
  | listed(List<Text>)
  | account(size: Int, rent: Int, credits: List<Credit>)

// Makes one call, which depends only on the seed and on the planner's answers.
fn call(edit planner: Planner, world: World, seed: u64) -> Answer fails Problem {
  var rng = random.new(seed)
  object = "o{rng.below(5)}"
  match rng.below(25) {
    0 | 1 => {
      holders = rng.choice(world.all_regions()) else panic("every site is a region")
      var sites = world.names_of(holders)
      rng.shuffle(edit sites)
      planner.add(object, sites)
    }
    2 => planner.remove(object)
    3..=7 => {
      report = world.random_report(edit rng)
      reads = if rng.below(20) == 0 { planner.request_limit() - 4 } else { report.reads }
      planner.report(object, world.names[report.site], reads, report.writes)
    }
    8 => return :reviewed(planner.end_period())
    9..=12 => if planner.next_step(object) is some(step) { planner.confirm(step) }
    13 => if planner.next_step(object) is some(step) { planner.give_up(step) }
    14 => return :held_at(planner.copies(object))
    15 => planner.set_size(object, rng.below(12))
    16 => planner.set_rent(object, rng.below(2) * rng.below(9))
    17 => return :listed(planner.objects())
    18 | 19 => return :account(planner.size(object), planner.rent(object), planner.credits(object))
    20 | 21 => planner.pin(object, world.names[rng.below(world.names.size)])
    22 => planner.unpin(object, world.names[rng.below(world.names.size)])
    23 => return :held_at(planner.pins(object))
    else => return :next(planner.next_step(object))
  }

  :done
}

fn answer_to(edit planner: Planner, world: World, seed: u64) -> Answer {
  call(edit planner, world, seed) catch problem { :refused(problem) }
}

test "a planner that's restored before every call answers as one that never stopped" (seed: u64) {
  var rng = random.new(seed)
  world = World.random(edit rng, 6)
  var original = world.planner(edit rng)
  var restored = copy original
  for _ in 0..310 {
    restored = Planner.restore(restored.save())
    next = u64(rng.below(1 << 32))
    expect answer_to(edit restored, world, next) == answer_to(edit original, world, next)
    expect restored.save() == original.save()
  }
}

fn expect_names_survive(site: Str, object: Str) {
  other = "{site} "
  var planner = Planner.new([site, other], [Link { a: site, b: other, cost: 1 }])
  planner.add(object, [site])
  planner.report(object, other, reads: 1)
  _ = planner.end_period()

  restored = Planner.restore(planner.save())
  expect restored.copies(object) == [site]
  expect restored.next_step(object) == Step { object, period: 1, action: :copy_to(other, site) }
}

test "any names survive a restart" (site: Text, object: Text) { expect_names_survive(site, object) }

test "so do empty, unprintable and long ones" {
  name: Text = each("", "\u{0}", "\r\n\"\\", "e\u{301}\u{feff}\u{10ffff}", "x".repeat(70_000))
  expect_names_survive(name, name)
}

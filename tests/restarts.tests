// Checks that no copy is lost or dropped too soon, for a user who does the least that's safe: they
// only begin a step once a save in which it's next has been stored. They store saves at random, so
// a restart may lose their pins and credit. routine.tests checks that README.md's whole routine
// keeps those too, but its steps are over at once, where these overlap and are answered late.

import copies { Planner, Step }
import random
import ./model { World }
import ./odds { draw }

const objects: List<Text> = ["x", "y"]

// Only the planner is lost in a restart. Steps that were begun carry on, and their answers may come
// late or twice.
data User {
  planner: Planner,
  holders: Map<Text, Set<Size>>,
  stored: List<u8> = [],
  next_in_store: List<Step> = [],
  under_way: List<Step> = [],
  has_happened: Map<Step, Bool> = Map(),
}

fn User.next_step(self, object: Str) -> Step? {
  @planner.next_step(object) catch _ { none }
}

fn User.has_begun(self, step: Step) -> Bool { @under_way.has(step) or @has_happened.has(step) }

fn User.store(edit self) {
  @stored = @planner.save()
  @next_in_store = objects.filter_map(object => @next_step(object))
}

// Adds an object where it really is, unless the planner has it already.
fn User.add(edit self, world: World, object: Str) {
  @planner.add(object, world.names_of(@holders[object])) catch :repeated_object(_) {}
}

fn User.finish(edit self, world: World, step: Step, happens: Bool) {
  @has_happened[step] = happens
  if not happens { return }

  edit holders = @holders[step.object]
  match step.action {
    :copy_to(site, from) => {
      expect holders.has(world.site(from))
      holders.add(world.site(site))
    }
    :drop_at(site) => _ = holders.swap_remove(world.site(site))
  }
}

// The planner refuses an answer that's late or repeated.
fn User.answer(edit self, step: Step) {
  happened = @has_happened.get(step) else return
  (if happened { @planner.confirm(step) } else { @planner.give_up(step) }) catch _ {}
}

fn User.expect_no_harm(self, world: World, object: Str) {
  holders = @holders[object]
  expect world.is_region(holders)

  // Only a step that has yet to be answered can put the planner out of date.
  known = @planner.copies(object) catch _ { return }
  step = @next_step(object)
  if step is some(next) and @has_happened.get(next) == true { return }
  expect known == world.names_of(holders)
  if step?.action is some(:drop_at(site)) {
    expect not @planner.pins(object).has(site)
    expect holders.count(other => world.are_neighbors(world.site(site), other)) == 1
  }
}

type Event =
  | report
  | end_period
  | store
  | begin_or_turn_down
  | finish_step
  | answer_next
  | answer_any
  | remove
  | set_terms
  | pin
  | unpin
  | restart

const odds_of_events: List<(Event, Int)> = [
  (:report, 4),
  (:end_period, 2),
  (:store, 3),
  (:begin_or_turn_down, 3),
  (:finish_step, 2),
  (:answer_next, 3),
  (:answer_any, 1),
  (:remove, 1),
  (:set_terms, 1),
  (:pin, 2),
  (:unpin, 2),
  (:restart, 1),
]

test "no restart, pin, or removing and adding back loses a copy or drops one early" (seed: u64) {
  var rng = random.new(seed)
  world = World.random(edit rng, 4)
  var user = User {
    planner: world.planner(edit rng),
    holders: Map.of(objects, object => (object, Set<Size>.of([rng.below(world.names.size)]))),
  }

  user.store()
  for _ in 0..500 {
    object = objects[rng.below(objects.size)]
    match draw(edit rng, odds_of_events) {
      :report => {
        user.add(world, object)
        report = world.random_report(edit rng)
        user.planner.report(object, world.names[report.site], report.reads, report.writes)
      }
      :end_period => _ = user.planner.end_period()
      :store => user.store()
      :begin_or_turn_down => if user.next_step(object) is some(step) and not user.has_begun(step) {
        if rng.below(8) == 0 {
          user.planner.give_up(step)
        } else if user.next_in_store.has(step) {
          user.under_way.push(step)
        }
      }
      :finish_step => if not user.under_way.is_empty() {
        step = user.under_way.remove(rng.below(user.under_way.size))
        user.finish(world, step, happens: rng.below(4) > 0)
      }
      :answer_next => if user.next_step(object) is some(step) { user.answer(step) }
      :answer_any => if rng.choice(user.has_happened.keys()) is some(step) { user.answer(step) }
      :remove => user.planner.remove(object) catch _ {}
      :set_terms => {
        user.add(world, object)
        user.planner.set_size(object, rng.below(2) * rng.below(5))
        user.planner.set_rent(object, rng.below(2) * rng.below(9))
      }
      // These take no notice of what's under way.
      :pin => user.planner.pin(object, world.names[rng.below(world.names.size)]) catch _ {}
      :unpin => user.planner.unpin(object, world.names[rng.below(world.names.size)]) catch _ {}
      :restart => user.planner = Planner.restore(user.stored)
    }

    for each in objects { user.expect_no_harm(world, each) }
  }
}

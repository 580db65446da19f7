// Runs README.md's routine for starting again, word for word, on a fake disk and fake sites, and
// checks that it keeps every pin and credit. restarts.tests covers steps that are still under way.

import copies { Credit, Link, Plan, Planner, Step }
import io
import random { Rng }
import system { FakeDisk }
import ./model { World }
import ./odds { draw }
import ./samples { line, planned }

// All that you've told the Planner lasts from the moment that this returns.
fn store(planner: Planner) { io.save("planner.save", planner.save()) }

fn pin(edit planner: Planner, object: Str, site: Str) {
  planner.pin(object, site)
  store(planner)
}

fn unpin(edit planner: Planner, object: Str, site: Str) {
  planner.unpin(object, site)
  store(planner)
}

// Call this straight after each period, even one with no plans, with the objects that have a plan
// or are unfinished. After a restart, call it with all of them.
fn take_steps(edit planner: Planner, objects: [Text]) {
  loop {
    store(planner)
    steps = objects.filter_map(object => planner.next_step(object))
    if steps.is_empty() { return }

    for step in steps {
      if carry_out(step) { planner.confirm(step) } else { planner.give_up(step) }
    }
  }
}

// Call this after a restart.
fn start_again() -> Planner {
  var planner = Planner.restore(io.read("planner.save"))
  for object in planner.objects() {
    step = planner.next_step(object) else continue

    // Look at the sites. Only answer false if the step didn't happen, and never will.
    if has_happened(step) { planner.confirm(step) } else { planner.give_up(step) }
  }

  planner
}

// Call this after `start_again` and before `take_steps`, for each pin that a restart caught.
fn put_back_pin(edit planner: Planner, object: Str, site: Str) {
  // No step is under way yet, so it's safe to give this one up.
  if planner.next_step(object) is some(step) and step.action == :drop_at(site) {
    planner.give_up(step)
  }

  pin(edit planner, object, site)
}

const readme: [u8] = embed "../README.md"
const this_file: [u8] = embed "routine.tests"

test "the routine here is the one in README.md" {
  section = readme.cut_bytes("\n## Starting again\n").1 else panic("no such section")
  code = section.cut_bytes("import local/copies \{ Planner }\n").1 else panic("no routine")
  expect this_file.contains(code.cut_bytes("```").0)
}

// The real copies, which outlive a restart. This returns false if the program dies during the call.
port Sites {
  carry_out(step: Step) -> Bool
}

// `pins` has each copy that the user has pinned and not unpinned, whatever the Planner knows. With
// `mishaps`, steps may fail, and the program may die just before or after one.
shared type FakeSites {
  copies: Set<(Text, Text)> = Set(),
  pins: Set<(Text, Text)> = Set(),
  mishaps: Rng? = none,
}

FakeSites is Sites {
  fn carry_out(edit self, step: Step) -> Bool {
    if step.action is :drop_at(site) { expect not @pins.has((step.object, site)) }

    (happens, survives) = if edit @mishaps is some(rng) {
      (rng.below(5) > 0, rng.below(5) > 0)
    } else {
      (true, true)
    }

    match step.action {
      :copy_to(site, from) => if happens {
        expect @copies.has((step.object, from))
        _ = @copies.add((step.object, site))
      }
      :drop_at(site) => if happens { _ = @copies.swap_remove((step.object, site)) }
    }

    survives
  }
}

with Sites = FakeSites {}, Fs, Disk, FileInfo, FileControl = FakeDisk.new()

type Died {}

fn carry_out(step: Step) -> Bool {
  if not Sites.carry_out(step) { fail Died {} }
  has_happened(step)
}

fn has_happened(step: Step) -> Bool {
  match step.action {
    :copy_to(site, _) => Sites.copies.has((step.object, site))
    :drop_at(site) => not Sites.copies.has((step.object, site))
  }
}

fn real_copies(object: Str) -> List<Text> {
  Sites.copies.keys().filter(held => held.0 == object).map(held => held.1).sorted()
}

fn add(edit planner: Planner, object: Str, sites: [Text]) {
  for site in sites { _ = Sites.copies.add((object, site)) }
  planner.add(object, sites)
}

// The power fails, and whatever wasn't synced is lost.
fn restart() -> Planner {
  Disk.restart(0)
  start_again()
}

// a -2- b -3- c, with a stored plan to move o from a to b.
fn about_to_move() -> Planner {
  var planner = line()
  add(edit planner, "o", ["a"])
  planner.report("o", "b", writes: 10)
  expect planner.end_period().plans[0].changes.map(change => change.kind) == [:move]
  store(planner)
  planner
}

fn expect_a_stays(edit planner: Planner) {
  expect planner.copies("o") == ["a", "b"] and planner.pins("o") == ["a"]
  expect planner.next_step("o") is none
  take_steps(edit planner, planner.objects())
  expect real_copies("o") == ["a", "b"]
}

const copying = Step { object: "o", period: 1, action: :copy_to("b", "a") }

test "a pin outlives a restart, though no step is left to store a save for" {
  var planner = about_to_move()
  pin(edit planner, "o", "a")
  expect carry_out(copying)
  planner.confirm(copying)

  planner = restart()
  expect_a_stays(edit planner)
}

test "a pin that a restart caught is put back, though its copy's drop is then next" {
  var planner = about_to_move()
  expect carry_out(copying)
  planner.pin("o", "a")

  planner = restart()
  put_back_pin(edit planner, "o", "a")
  expect_a_stays(edit planner)
}

test "a pin that a restart caught is put back, and no drop of its plan is carried out" {
  var planner = line()
  add(edit planner, "o", ["a", "b", "c"])
  planner.report("o", "b", writes: 4)
  expect planned(edit planner) == [(:contract, :drop_at("c"), 12), (:contract, :drop_at("a"), 8)]
  store(planner)
  planner.pin("o", "a")

  planner = restart()
  expect planner.next_step("o")?.action == :drop_at("a")
  put_back_pin(edit planner, "o", "a")
  expect planner.copies("o") == ["a", "b", "c"] and planner.pins("o") == ["a"]
  expect planner.next_step("o") is none
  take_steps(edit planner, planner.objects())
  expect Sites.carry_out never called
}

test "a restart before a move's drop leaves both copies, until a later period drops one" {
  var planner = about_to_move()
  expect carry_out(copying)
  planner.confirm(copying)
  store(planner)

  planner = restart()
  expect planner.copies("o") == ["a", "b"] and planner.next_step("o") is none
  planner.report("o", "b", writes: 10)
  expect planned(edit planner) == [(:contract, :drop_at("a"), 20)]
}

// README.md's film, whose copy in Tokyo has a price of 300.
fn with_film() -> Planner {
  var planner = Planner.new(["paris", "tokyo"], [Link { a: "paris", b: "tokyo", cost: 30 }])
  add(edit planner, "film", ["paris"])
  planner.set_size("film", 10)
  planner.set_rent("film", 50)
  store(planner)
  planner
}

// Returns the plans of all the periods.
fn run_film(edit planner: Planner, periods: Int, does_tokyo_read: Bool) -> List<Plan> {
  var plans = List<Plan>()
  for _ in 0..periods {
    planner.report("film", "paris", reads: 20)
    if does_tokyo_read { planner.report("film", "tokyo", reads: 5) }
    review = planner.end_period()
    take_steps(edit planner, review.plans.map(plan => plan.object) + review.unfinished)
    plans.extend(review.plans)
  }

  plans
}

fn toward_tokyo(amount: Int) -> List<Credit> {
  [Credit { kind: :expand, site: "tokyo", neighbor: "paris", amount }]
}

test "credit that was earned in periods with no plan outlives a restart" {
  var planner = with_film()
  expect run_film(edit planner, 2, does_tokyo_read: true).is_empty()

  planner = restart()
  expect planner.credits("film") == toward_tokyo(200)
  expect run_film(edit planner, 1, does_tokyo_read: true) is [plan]
    and plan.changes is [change]
    and change.kind == :expand
    and change.saving == 100
  expect real_copies("film") == ["paris", "tokyo"]
}

test "credit that was worn away doesn't come back in a restart" {
  var planner = with_film()
  expect run_film(edit planner, 2, does_tokyo_read: true).is_empty()
  if each(false, true) { store(planner) }
  expect run_film(edit planner, 100, does_tokyo_read: false).is_empty()

  planner = restart()
  expect planner.credits("film").is_empty()
  expect run_film(edit planner, 1, does_tokyo_read: true).is_empty()
  expect planner.credits("film") == toward_tokyo(100)
}

test "a period that a restart caught goes on, with just the reports that were stored" {
  var planner = with_film()
  expect run_film(edit planner, 1, does_tokyo_read: true).is_empty()
  planner.report("film", "paris", reads: 20)
  planner.report("film", "tokyo", reads: 2)
  store(planner)
  planner.report("film", "tokyo", reads: 3)
  _ = planner.end_period()
  expect planner.credits("film") == toward_tokyo(200)

  planner = restart()
  expect planner.credits("film") == toward_tokyo(100)
  _ = planner.end_period()
  expect planner.credits("film") == toward_tokyo(100 + 2 * 30 - 50)
}

// Each object's credits, once the Planner has been told of the steps that have happened.
fn credits_of(take planner: Planner) -> List<(Text, List<Credit>)> {
  for object in planner.objects() {
    if planner.next_step(object) is some(step) and has_happened(step) { planner.confirm(step) }
  }

  planner.objects().map(object => (object, planner.credits(object)))
}

fn restart_between_periods(edit planner: Planner) {
  before = credits_of(planner)
  planner = restart()
  expect credits_of(planner) == before
}

// Pins or unpins a copy, unless that's refused. If `is_caught`, the disk fails at some point, and
// the program starts again.
fn change_pin(edit planner: Planner, edit rng: Rng, object: Str, site: Str, is_caught: Bool) {
  is_pinning = not Sites.pins.has((object, site))
  if is_pinning and not planner.copies(object).has(site) { return }
  if is_pinning and planner.next_step(object) is some(step) and step.action == :drop_at(site) {
    if has_happened(step) { return }
    planner.give_up(step)
  }

  if is_caught { Disk.failing_changes = [rng.below(4)] }
  {
    if is_pinning { pin(edit planner, object, site) } else { unpin(edit planner, object, site) }
  } catch io.Error(_) {
    expect is_caught
  }

  _ = if is_pinning {
    Sites.pins.add((object, site))
  } else {
    Sites.pins.swap_remove((object, site))
  }

  if not is_caught { return }

  Disk.failing_changes = []
  before = credits_of(planner)
  planner = restart()
  if is_pinning {
    put_back_pin(edit planner, object, site)
  } else {
    unpin(edit planner, object, site)
  }

  expect credits_of(planner) == before
}

// Takes the objects' steps, and starts again whenever the program dies.
fn settle(edit planner: Planner, objects: [Text]) {
  take_steps(edit planner, objects) catch Died(_) {
    restart_between_periods(edit planner)
    settle(edit planner, planner.objects())
  }
}

fn set_terms(edit planner: Planner, edit rng: Rng, object: Str) {
  planner.set_size(object, rng.below(2) * rng.below(12))
  planner.set_rent(object, rng.below(2) * rng.below(9))
}

type Event = end_period | leave_plans_waiting | change_pin | set_terms | remove_and_add | restart

const odds_of_events: List<(Event, Int)> = [
  (:end_period, 3),
  (:leave_plans_waiting, 2),
  (:change_pin, 4),
  (:set_terms, 1),
  (:remove_and_add, 1),
  (:restart, 2),
]

test "wherever a restart comes, the routine keeps every pin and changes no credit" (seed: u64) {
  var rng = random.new(seed)
  world = World.random(edit rng, 5)
  var planner = world.planner(edit rng)
  objects: List<Text> = ["x", "y"]
  for object in objects {
    add(edit planner, object, [world.names[rng.below(world.names.size)]])
    set_terms(edit planner, edit rng, object)
  }

  store(planner)
  Sites.mishaps = random.new(seed +% 1)
  for _ in 0..60 {
    object = objects[rng.below(objects.size)]
    site = world.names[rng.below(world.names.size)]
    for _ in 0..rng.below(3) {
      report = world.random_report(edit rng)
      planner.report(object, world.names[report.site], report.reads, report.writes)
    }

    match draw(edit rng, odds_of_events) {
      :end_period => {
        review = planner.end_period()
        settle(edit planner, review.plans.map(plan => plan.object) + review.unfinished)
      }
      // This leaves the plans waiting, and a step unanswered, for a pin to meet.
      :leave_plans_waiting => {
        _ = planner.end_period()
        store(planner)
        if planner.next_step(object) is some(step) { _ = Sites.carry_out(step) }
      }
      :change_pin => change_pin(edit planner, edit rng, object, site, is_caught: rng.below(2) == 0)
      :set_terms => {
        set_terms(edit planner, edit rng, object)
        store(planner)
      }
      :remove_and_add => if planner.next_step(object) is none {
        planner.remove(object)
        planner.add(object, real_copies(object))
        Sites.pins.retain(pinned => pinned.0 != object)
        set_terms(edit planner, edit rng, object)
        store(planner)
      }
      :restart => restart_between_periods(edit planner)
    }

    for each in objects {
      pinned = real_copies(each).filter(holder => Sites.pins.has((each, holder)))
      expect planner.pins(each) == pinned
        and world.is_region(Set.of(real_copies(each).map(holder => world.site(holder))))
    }
  }
}

import copies { Action, Change, Planner, Problem, Step }
import random { Rng }
import ./model { Report, World }

// What's really true of an object, as its user would know it.
data Truth {
  name: Text,
  holders: Set<Size>,
  reports: List<Report> = [],
  planned_for: List<Report> = [],
  changes: List<Change> = [],
  steps_done: Size = 0,
  cost_before_change: Int = 0,
}

fn add_object(edit planner: Planner, world: World, edit rng: Rng, name: Str) -> Truth {
  holders = rng.choice(world.all_regions()) else panic("every site is a region")
  planner.add(name, world.names_of(holders))
  Truth { name, holders }
}

fn Truth.next_step(self) -> Step? { (try @changes.first()).steps[@steps_done] }

fn Truth.end_change(edit self) {
  _ = @changes.remove(0)
  @steps_done = 0
}

fn Truth.take_step(edit self, world: World, action: Action) {
  if @steps_done == 0 { @cost_before_change = world.cost(@holders, @planned_for) }
  match action {
    :copy_to(site, from) => {
      expect @holders.has(world.site(from)) and not @holders.has(world.site(site))
      expect world.are_neighbors(world.site(from), world.site(site))
      _ = @holders.add(world.site(site))
    }
    :drop_at(site) => {
      expect @holders.has(world.site(site))
      _ = @holders.swap_remove(world.site(site))
    }
  }

  expect world.is_region(@holders)
  @steps_done += 1
  if @steps_done == @changes[0].steps.size {
    saving = @cost_before_change - world.cost(@holders, @planned_for)
    expect saving > 0 and saving == @changes[0].saving
    @end_change()
  }
}

// Every region with one copy more or less that costs less is proposed, unless it's one of a pair of
// copies. Every lone copy that would cost less next door gets some change.
fn Truth.expect_nothing_missed(self, world: World) {
  cost = world.cost(@holders, @reports)
  actions = @changes.flat_map(change => change.steps.map(step => step.action))
  for site, name in world.names {
    var other = copy @holders
    if @holders.has(site) { _ = other.swap_remove(site) } else { _ = other.add(site) }
    if not world.is_region(other) { continue }

    if world.cost(other, @reports) < cost {
      if not @holders.has(site) {
        expect actions.any(action => action is :copy_to(to, _) and to == name)
      } else if @holders.size == 2 {
        expect actions.count(action => action is :drop_at(_)) == 1
      } else {
        expect actions.has(:drop_at(name))
      }
    }

    if @holders.size == 1 and world.cost(Set.of([site]), @reports) < cost {
      expect not actions.is_empty()
    }
  }
}

// A lone copy's plan is one move just if that saves more than all of the expansions together.
fn Truth.expect_larger_saving(self, world: World) {
  [holder] = @holders.keys() else return
  cost = world.cost(@holders, @reports)
  var by_moving = 0, by_expanding = 0
  for site, _ in world.names {
    if not world.are_neighbors(holder, site) { continue }
    by_moving = max(by_moving, cost - world.cost(Set.of([site]), @reports))
    by_expanding += max(0, cost - world.cost(Set.of([holder, site]), @reports))
  }

  expect @changes.sum(change => change.saving) == max(by_moving, by_expanding)
  expect (@changes is [Change { kind: :move, .. }]) == (by_moving > by_expanding)
}

// Expansions come before contractions, and each kind has its largest saving first.
fn expect_in_order(changes: [Change]) {
  expect changes.map(change => (change.kind != :expand, -change.saving)).is_sorted()
}

fn end_period(edit planner: Planner, world: World, edit objects: List<Truth>) {
  review = planner.end_period()
  listed = review.plans.map(plan => plan.object) + review.unfinished
  expect listed.size == objects.count(object => listed.has(object.name))
  for edit object in objects {
    plan = review.plans.first_where(plan => plan.object == object.name)
    expect review.unfinished.has(object.name) == not object.changes.is_empty()
    if object.changes.is_empty() {
      if plan is some(given) { object.changes = given.changes }
      expect_in_order(object.changes)
      object.planned_for = object.reports
      object.expect_nothing_missed(world)
      object.expect_larger_saving(world)
    } else {
      expect plan is none
    }

    object.reports = []
  }
}

// Makes one call that has to be refused. The model takes no notice of it.
fn make_bad_call(edit planner: Planner, world: World, edit rng: Rng, object: Truth) {
  site = world.names[rng.below(world.names.size)]
  limit = Int.max_value() / max(world.links.sum(link => link.cost), 1)
  room = limit - object.reports.sum(report => report.reads + report.writes)
  match rng.below(6) {
    0 => expect planner.report(object.name, "nowhere", 5, 5) fails :unknown_site("nowhere")
    1 => expect planner.report(object.name, site, 50, -1) fails :negative_count
    2 => expect planner.report(object.name, site, -1, 50) fails :negative_count
    3 => expect planner.report(object.name, site, room, 1) fails Problem.too_many_requests(limit)
    4 => expect planner.report(object.name, site, 1, room) fails Problem.too_many_requests(limit)
    else => expect planner.add(object.name, [site]) fails Problem.repeated_object(object.name)
  }
}

fn expect_unknown(edit planner: Planner, world: World, name: Str) {
  expect planner.add(name, []) fails :no_copies
  expect planner.add(name, [world.names[0], "nowhere"]) fails :unknown_site("nowhere")
  expect planner.remove(name) fails Problem.unknown_object(name)
  expect planner.report(name, world.names[0], 5, 5) fails Problem.unknown_object(name)
  expect planner.next_step(name) fails Problem.unknown_object(name)
  expect planner.copies(name) fails Problem.unknown_object(name)
}

test "objects that come and go, and whose steps overlap and fail, keep to the model" (seed: u64) {
  // A step is stale once it has been answered, or discarded with its change.
  var rng = random.new(seed), stale = List<Step>()
  world = World.random(edit rng, 7)
  var planner = world.planner(edit rng)
  names = ["a", "b", "c"]
  var objects = names.map(name => add_object(edit planner, world, edit rng, name))
  for _ in 0..300 {
    choice = rng.below(28)
    if choice <= 1 { end_period(edit planner, world, edit objects) }

    name = names[rng.below(names.size)]
    at = objects.find_where(each => each.name == name) else {
      expect_unknown(edit planner, world, name)
      if rng.below(2) == 0 {
        objects.push(add_object(edit planner, world, edit rng, name))
      }

      continue
    }

    edit object = objects[at]
    match choice {
      2..=11 => {
        report = world.random_report(edit rng)
        planner.report(name, world.names[report.site], report.reads, report.writes)
        object.reports.push(report)
      }
      12..=19 => if object.next_step() is some(step) {
        object.take_step(world, step.action)
        planner.confirm(step)
        stale.push(step)
      }
      20 | 21 => if object.next_step() is some(step) {
        stale.extend(object.changes[0].steps)
        object.end_change()
        planner.give_up(step)
      }
      22 | 23 => make_bad_call(edit planner, world, edit rng, object)
      24 => if object.changes.is_empty() {
        planner.remove(name)
        _ = objects.remove(at)
      } else {
        expect planner.remove(name) fails Problem.has_steps_left(name)
      }
      else => if rng.choice(stale) is some(step) {
        is_known = objects.any(each => each.name == step.object)
        problem = if is_known { Problem.not_next_step(step) } else { :unknown_object(step.object) }
        expect planner.confirm(step) fails found and found == problem
        expect planner.give_up(step) fails found and found == problem
      }
    }

    // A call about one object mustn't disturb the others.
    for each in objects {
      expect planner.next_step(each.name) == each.next_step()
      expect planner.copies(each.name) == world.names_of(each.holders)
    }
  }
}

test "under steady demand, copies settle in a region that no other beats" (seed: u64) {
  var rng = random.new(seed)
  world = World.random(edit rng, 8)
  var planner = world.planner(edit rng)
  _ = add_object(edit planner, world, edit rng, "a")
  reports = List.filled_by(1 + rng.below(6), _ => world.random_report(edit rng))
  for period in 0..=world.names.size {
    for each in reports {
      planner.report("a", world.names[each.site], each.reads, each.writes)
    }

    plans = planner.end_period().plans
    if period == world.names.size { expect plans.is_empty() }
    while planner.next_step("a") is some(step) { planner.confirm(step) }
  }

  holders = Set.of(planner.copies("a").map(name => world.site(name)))
  best = world.all_regions().map(region => world.cost(region, reports)).min()
  expect best == world.cost(holders, reports)
}

import copies { Action, Change, Planner, Step }
import random { Rng }
import ./model { Report, World }

// What's really true of an object, as its user would know it.
data Truth {
  name: Text,
  holders: Set<Size>,
  reports: List<Report> = [],
  planned_for: List<Report> = [],
  changes: List<Change> = [],
  steps_done: Size = 0,
  cost_before_change: Int = 0,
}

fn add_object(edit planner: Planner, world: World, edit rng: Rng, name: Str) -> Truth {
  holders = rng.choice(world.all_regions()) else panic("every site is a region")
  planner.add(name, world.names_of(holders))
  Truth { name, holders }
}

fn Truth.next_step(self) -> Step? { (try @changes.first()).steps[@steps_done] }

fn Truth.end_change(edit self) {
  _ = @changes.remove(0)
  @steps_done = 0
}

fn Truth.take_step(edit self, world: World, action: Action) {
  if @steps_done == 0 { @cost_before_change = world.cost(@holders, @planned_for) }
  match action {
    :copy_to(site, from) => {
      expect @holders.has(world.site(from)) and not @holders.has(world.site(site))
      expect world.are_neighbors(world.site(from), world.site(site))
      _ = @holders.add(world.site(site))
    }
    :drop_at(site) => {
      expect @holders.has(world.site(site))
      _ = @holders.swap_remove(world.site(site))
    }
  }

  expect world.is_region(@holders)
  @steps_done += 1
  if @steps_done == @changes[0].steps.size {
    saving = @cost_before_change - world.cost(@holders, @planned_for)
    expect saving > 0 and saving == @changes[0].saving
    @end_change()
  }
}

// Every region with one copy more or less that costs less is proposed, unless it's one of a pair of
// copies. Every lone copy that would cost less next door gets some change.
fn Truth.expect_nothing_missed(self, world: World) {
  cost = world.cost(@holders, @reports)
  actions = @changes.flat_map(change => change.steps.map(step => step.action))
  for site, name in world.names {
    var other = copy @holders
    if @holders.has(site) { _ = other.swap_remove(site) } else { _ = other.add(site) }
    if not world.is_region(other) { continue }

    if world.cost(other, @reports) < cost {
      if not @holders.has(site) {
        expect actions.any(action => action is :copy_to(to, _) and to == name)
      } else if @holders.size == 2 {
        expect actions.count(action => action is :drop_at(_)) == 1
      } else {
        expect actions.has(:drop_at(name))
      }
    }

    if @holders.size == 1 and world.cost(Set.of([site]), @reports) < cost {
      expect not actions.is_empty()
    }
  }
}

fn end_period(edit planner: Planner, world: World, edit objects: List<Truth>) {
  review = planner.end_period()
  for edit object in objects {
    plan = review.plans.first_where(plan => plan.object == object.name)
    expect review.unfinished.has(object.name) == not object.changes.is_empty()
    if object.changes.is_empty() {
      if plan is some(given) { object.changes = given.changes }
      object.planned_for = object.reports
      object.expect_nothing_missed(world)
    } else {
      expect plan is none
    }

    object.reports = []
  }
}

test "objects whose steps overlap, fail and are answered twice keep to the model" (seed: u64) {
  var rng = random.new(seed), answered = List<Step>()
  world = World.random(edit rng, 7)
  var planner = world.planner(edit rng)
  var objects = ["a", "b"].map(name => add_object(edit planner, world, edit rng, name))
  for _ in 0..150 {
    choice = rng.below(12)
    if choice == 0 { end_period(edit planner, world, edit objects) }

    edit object = objects[rng.below(2)]
    match choice {
      1..=5 => {
        report = world.random_report(edit rng)
        planner.report(object.name, world.names[report.site], report.reads, report.writes)
        object.reports.push(report)
      }
      6..=9 => if object.next_step() is some(step) {
        object.take_step(world, step.action)
        planner.confirm(step)
        answered.push(step)
      }
      10 => if object.next_step() is some(step) {
        object.end_change()
        planner.give_up(step)
        answered.push(step)
      }
      else => if rng.choice(answered) is some(step) {
        expect planner.confirm(step) fails :not_next_step(_)
        expect planner.give_up(step) fails :not_next_step(_)
      }
    }

    expect planner.next_step(object.name) == object.next_step()
    expect planner.copies(object.name) == world.names_of(object.holders)
  }
}

test "under steady demand, copies settle in a region that no other beats" (seed: u64) {
  var rng = random.new(seed)
  world = World.random(edit rng, 8)
  var planner = world.planner(edit rng)
  _ = add_object(edit planner, world, edit rng, "a")
  reports = List.filled_by(1 + rng.below(6), _ => world.random_report(edit rng))
  for period in 0..=world.names.size {
    for each in reports {
      planner.report("a", world.names[each.site], each.reads, each.writes)
    }

    plans = planner.end_period().plans
    if period == world.names.size { expect plans.is_empty() }
    while planner.next_step("a") is some(step) { planner.confirm(step) }
  }

  holders = Set.of(planner.copies("a").map(name => world.site(name)))
  best = world.all_regions().map(region => world.cost(region, reports)).min()
  expect best == world.cost(holders, reports)
}

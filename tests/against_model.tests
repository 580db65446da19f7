// Makes random calls, and checks each answer against the slow model in model.tests.

import copies { Action, Change, Credit, Kind, Planner, Problem, Step }
import random { Rng }
import ./model { Choice, Report, World }
import ./odds { draw }

// A change is known by its kind, the site that it would change, and that site's neighbor.
type ChangeKey = (Kind, Size, Size)

fn key_of(choice: Choice) -> ChangeKey { (choice.kind, choice.site, choice.neighbor) }

// What's really true of an object, as its user would know it. `savings` has what each change would
// have saved in each priced period since it became possible.
data Truth {
  name: Text,
  holders: Set<Size>,
  pins: Set<Size> = Set(),
  reports: List<Report> = [],
  planned_for: List<Report> = [],
  planned_rent: Int = 0,
  changes: List<Change> = [],
  steps_done: Size = 0,
  cost_before_change: Int = 0,
  size: Int = 0,
  rent: Int = 0,
  was_always_free: Bool = true,
  was_ever_pinned: Bool = false,
  credits: Map<ChangeKey, Int> = Map(),
  savings: Map<ChangeKey, List<Int>> = Map(),
}

fn add_object(edit planner: Planner, world: World, edit rng: Rng, name: Str) -> Truth {
  holders = rng.choice(world.all_regions()) else panic("every site is a region")
  planner.add(name, world.names_of(holders))
  Truth { name, holders }
}

fn Truth.next_step(self) -> Step? { (try @changes.first()).steps[@steps_done] }

fn Truth.end_change(edit self) {
  _ = @changes.remove(0)
  @steps_done = 0
}

fn Truth.forget_impossible(edit self, world: World) {
  possible = world.choices(@holders, @pins).map(key_of)
  @credits.retain((key, _) => possible.has(key))
  @savings.retain((key, _) => possible.has(key))
}

fn Truth.take_step(edit self, world: World, action: Action) {
  if @steps_done == 0 {
    @cost_before_change = world.cost(@holders, @planned_for, @planned_rent)
  }

  match action {
    :copy_to(site, from) => {
      expect @holders.has(world.site(from)) and not @holders.has(world.site(site))
      expect world.are_neighbors(world.site(from), world.site(site))
      _ = @holders.add(world.site(site))
    }
    :drop_at(site) => {
      expect @holders.has(world.site(site))
      _ = @holders.swap_remove(world.site(site))
    }
  }

  expect world.is_region(@holders) and @holders.has_all(@pins)
  @forget_impossible(world)

  @steps_done += 1
  if @steps_done == @changes[0].steps.size {
    saving = @cost_before_change - world.cost(@holders, @planned_for, @planned_rent)
    has_lost_its_drop = @changes[0].kind == :move and @steps_done == 1
    if not has_lost_its_drop { expect saving > 0 and saving == @changes[0].saving }
    @end_change()
  }
}

// Adds this period's savings to the credits. Returns the changes that are due, with their savings.
fn Truth.price_period(edit self, world: World) -> Map<ChangeKey, Int> {
  var due = Map<ChangeKey, Int>()
  for choice in world.choices(@holders, @pins) {
    key = key_of(choice)
    saving = world.cost(@holders, @reports, @rent) - world.cost(choice.holders, @reports, @rent)
    price = @size * world.distance(choice.site, choice.neighbor)
    @credits[key] = ((@credits.get(key) else 0) + saving).clamp(0, price)
    @savings.get_or_insert(key, []).push(saving)
    if @credits[key] == price and saving > 0 { due[key] = saving }
  }

  due
}

fn Truth.key_of(self, world: World, change: Change) -> ChangeKey {
  match change.steps[0].action {
    :copy_to(site, from) => (change.kind, world.site(site), world.site(from))
    :drop_at(name) => {
      site = world.site(name)
      neighbor = @holders.keys().first_where(other => world.are_neighbors(site, other))
      (change.kind, site, neighbor else panic("a last copy would be dropped"))
    }
  }
}

// The plan is the due changes, apart from those that give way to others.
fn Truth.expect_plan_from(self, world: World, due: Map<ChangeKey, Int>) {
  plan = Map.of(@changes, change => (@key_of(world, change), change.saving))
  expect plan.size == @changes.size

  expansions = due.filter((key, _) => key.0 == :expand)
  moves = due.filter((key, saving) => key.0 == :move and saving > expansions.values().sum())
  drops = due.filter((key, _) => {
    key.0 == :contract and not expansions.any((other, _) => other.2 == key.1)
  })

  expect plan.all((key, saving) => due.get(key) == saving)
  expect plan.filter((key, _) => key.0 == :move) == moves
  expect plan.filter((key, _) => key.0 == :expand) == expansions.filter((_, _) => moves.is_empty())

  dropped = plan.filter((key, _) => key.0 == :contract)
  if @holders.size == 2 and drops.size == 2 {
    expect dropped.values() is [saving] and saving == drops.values().max()
  } else {
    expect dropped == drops
  }
}

// This takes no notice of credit.
fn Truth.expect_prices_earned(self, world: World) {
  for change in @changes {
    key = @key_of(world, change)
    savings = @savings[key]
    runs = List.filled_by(savings.size, start => savings[start..].sum())
    expect runs.any(saved => saved >= @size * world.distance(key.1, key.2))
  }
}

fn Truth.listed_credits(self, world: World) -> List<Credit> {
  @credits
    .map((key, amount) => {
      Credit { kind: key.0, site: world.names[key.1], neighbor: world.names[key.2], amount }
    })
    .filter(credit => credit.amount > 0)
    .sorted_by(credit => (Int(credit.kind), credit.site[..]))
}

// Every region with one copy more or less that costs less is proposed, unless it's one of a pair of
// copies. Every lone copy that would cost less next door gets some change.
fn Truth.expect_nothing_missed(self, world: World) {
  cost = world.cost(@holders, @reports)
  actions = @changes.flat_map(change => change.steps.map(step => step.action))
  for site, name in world.names {
    var other = copy @holders
    if @holders.has(site) { _ = other.swap_remove(site) } else { _ = other.add(site) }
    if not world.is_region(other) { continue }

    if world.cost(other, @reports) < cost {
      if not @holders.has(site) {
        expect actions.any(action => action is :copy_to(to, _) and to == name)
      } else if @holders.size == 2 {
        expect actions.count(action => action is :drop_at(_)) == 1
      } else {
        expect actions.has(:drop_at(name))
      }
    }

    if @holders.size == 1 and world.cost(Set.of([site]), @reports) < cost {
      expect not actions.is_empty()
    }
  }
}

// A lone copy's plan is one move just if that saves more than all of the expansions together.
fn Truth.expect_larger_saving(self, world: World) {
  [holder] = @holders.keys() else return
  cost = world.cost(@holders, @reports)
  var by_moving = 0, by_expanding = 0
  for site, _ in world.names {
    if not world.are_neighbors(holder, site) { continue }
    by_moving = max(by_moving, cost - world.cost(Set.of([site]), @reports))
    by_expanding += max(0, cost - world.cost(Set.of([holder, site]), @reports))
  }

  expect @changes.sum(change => change.saving) == max(by_moving, by_expanding)
  expect (@changes is [Change { kind: :move, .. }]) == (by_moving > by_expanding)
}

// Expansions come before contractions, and each kind has its largest saving first.
fn expect_in_order(changes: [Change]) {
  expect changes.map(change => (change.kind != :expand, -change.saving)).is_sorted()
}

fn end_period(edit planner: Planner, world: World, edit objects: List<Truth>) {
  review = planner.end_period()
  listed = review.plans.map(plan => plan.object) + review.unfinished
  expect listed.size == objects.count(object => listed.has(object.name))
  for edit object in objects {
    plan = review.plans.first_where(plan => plan.object == object.name)
    expect review.unfinished.has(object.name) == not object.changes.is_empty()
    if object.changes.is_empty() {
      if plan is some(given) { object.changes = given.changes }
      expect_in_order(object.changes)
      object.planned_for = object.reports
      object.planned_rent = object.rent
      due = object.price_period(world)
      object.expect_plan_from(world, due)
      object.expect_prices_earned(world)
      if object.was_always_free and not object.was_ever_pinned {
        object.expect_nothing_missed(world)
        object.expect_larger_saving(world)
      }
    } else {
      expect plan is none
    }

    object.reports = []
  }
}

// Makes one call that has to be refused. The model takes no notice of it.
fn make_bad_call(edit planner: Planner, world: World, edit rng: Rng, object: Truth) {
  site = world.names[rng.below(world.names.size)]
  total_cost = world.links.sum(link => link.cost) + world.unused
  sites = world.names.size + world.unused
  requests = object.reports.sum(report => report.reads + report.writes)
  largest = Int.max_value()
  size_limit = largest / max(total_cost, 1)
  rent_limit = (largest - requests * total_cost) / sites
  limit = if total_cost == 0 { largest } else { (largest - object.rent * sites) / total_cost }

  room = limit - requests
  match rng.below(10) {
    0 => expect planner.report(object.name, "nowhere", 5, 5) fails :unknown_site("nowhere")
    1 => expect planner.report(object.name, site, 50, -1) fails :negative_count
    2 => expect planner.report(object.name, site, -1, 50) fails :negative_count
    3 => expect planner.report(object.name, site, room, 1) fails Problem.too_many_requests(limit)
    4 => expect planner.report(object.name, site, 1, room) fails Problem.too_many_requests(limit)
    5 => expect planner.set_size(object.name, -1) fails :negative_size
    6 => expect planner.set_rent(object.name, -1) fails :negative_rent
    7 if size_limit < largest =>
      expect planner.set_size(object.name, size_limit + 1) fails Problem.size_too_large(size_limit)
    8 if rent_limit < largest =>
      expect planner.set_rent(object.name, rent_limit + 1) fails Problem.rent_too_large(rent_limit)
    else => expect planner.add(object.name, [site]) fails Problem.repeated_object(object.name)
  }
}

fn expect_unknown(edit planner: Planner, world: World, name: Str) {
  expect planner.add(name, []) fails :no_copies
  expect planner.add(name, [world.names[0], "nowhere"]) fails :unknown_site("nowhere")
  expect planner.remove(name) fails Problem.unknown_object(name)
  expect planner.report(name, world.names[0], 5, 5) fails Problem.unknown_object(name)
  expect planner.next_step(name) fails Problem.unknown_object(name)
  expect planner.copies(name) fails Problem.unknown_object(name)
  expect planner.pin(name, world.names[0]) fails Problem.unknown_object(name)
  expect planner.unpin(name, world.names[0]) fails Problem.unknown_object(name)
  expect planner.pins(name) fails Problem.unknown_object(name)
}

fn set_terms(edit planner: Planner, edit rng: Rng, edit object: Truth) {
  if rng.below(2) == 0 {
    object.size = rng.below(12)
    planner.set_size(object.name, object.size)
  } else {
    object.rent = rng.below(3) * rng.below(9)
    planner.set_rent(object.name, object.rent)
  }

  if object.size > 0 or object.rent > 0 { object.was_always_free = false }
}

// Tries to pin a copy. Returns the steps that this takes out.
fn pin(edit planner: Planner, world: World, edit object: Truth, site: Size) -> List<Step> {
  name = world.names[site]
  if not object.holders.has(site) {
    expect planner.pin(object.name, name) fails Problem.no_copy_at(name)
    return []
  }

  dropping = Action.drop_at(name)
  if object.next_step() is some(step) and step.action == dropping {
    expect planner.pin(object.name, name) fails Problem.drop_is_next(step)
    return []
  }

  planner.pin(object.name, name)
  _ = object.pins.add(site)
  object.was_ever_pinned = true
  object.forget_impossible(world)

  taken_out =
    object.changes.flat_map(change => change.steps.filter(step => step.action == dropping))
  for edit change in object.changes { change.steps.retain(step => step.action != dropping) }
  object.changes.retain(change => not change.steps.is_empty())
  taken_out
}

type Call =
  | end_period
  | report
  | confirm
  | give_up
  | bad_call
  | remove
  | stale_answer
  | set_terms
  | pin
  | unpin

fn odds_of_calls(has_terms: Bool, has_pins: Bool) -> List<(Call, Int)> {
  [
    // Credit takes several periods to earn, and a pin needs a plan to meet.
    (:end_period, if has_terms or has_pins { 4 } else { 2 }),
    (:report, 10),
    (:confirm, 8),
    (:give_up, 2),
    (:bad_call, 2),
    (:remove, 1),
    (:stale_answer, 3),
    (:set_terms, if has_terms { 3 } else { 0 }),
    (:pin, if has_pins { 4 } else { 0 }),
    (:unpin, if has_pins { 4 } else { 0 }),
  ]
}

// Makes random calls, with objects that come and go, and whose steps overlap and fail.
fn expect_to_keep_to_model(seed: u64, has_terms: Bool, has_pins: Bool = false, unused: Size = 0) {
  // A step is stale once it has been answered, discarded with its change, or taken out by a pin.
  var rng = random.new(seed), stale = List<Step>()
  world = World { ..World.random(edit rng, 7), unused }
  var planner = world.planner(edit rng)
  names = ["a", "b", "c"]
  var objects = names.map(name => add_object(edit planner, world, edit rng, name))
  odds = odds_of_calls(has_terms, has_pins)
  for _ in 0..300 {
    call = draw(edit rng, odds)
    if call == :end_period { end_period(edit planner, world, edit objects) }

    name = names[rng.below(names.size)]
    at = objects.find_where(each => each.name == name) else {
      expect_unknown(edit planner, world, name)
      if rng.below(2) == 0 {
        objects.push(add_object(edit planner, world, edit rng, name))
      }

      continue
    }

    edit object = objects[at]
    match call {
      :report => {
        report = world.random_report(edit rng)
        planner.report(name, world.names[report.site], report.reads, report.writes)
        object.reports.push(report)
      }
      :confirm => if object.next_step() is some(step) {
        object.take_step(world, step.action)
        planner.confirm(step)
        stale.push(step)
      }
      :give_up => if object.next_step() is some(step) {
        stale.extend(object.changes[0].steps)
        object.end_change()
        planner.give_up(step)
      }
      :bad_call => make_bad_call(edit planner, world, edit rng, object)
      :remove => if object.changes.is_empty() {
        planner.remove(name)
        _ = objects.remove(at)
      } else {
        expect planner.remove(name) fails Problem.has_steps_left(name)
      }
      :set_terms => set_terms(edit planner, edit rng, edit object)
      :pin => stale.extend(pin(edit planner, world, edit object, rng.below(world.names.size)))
      :unpin => {
        site = rng.below(world.names.size)
        planner.unpin(name, world.names[site])
        _ = object.pins.swap_remove(site)
      }
      // A new period mustn't bring a stale step back, so one is tried after each period too.
      :stale_answer | :end_period => if rng.choice(stale) is some(step) {
        is_known = objects.any(each => each.name == step.object)
        problem = if is_known { Problem.not_next_step(step) } else { :unknown_object(step.object) }
        expect planner.confirm(step) fails found and found == problem
        expect planner.give_up(step) fails found and found == problem
      }
    }

    // A call about one object mustn't disturb the others.
    for each in objects {
      expect planner.next_step(each.name) == each.next_step()
      expect planner.copies(each.name) == world.names_of(each.holders)
      expect planner.pins(each.name) == world.names_of(each.pins)
      expect planner.size(each.name) == each.size and planner.rent(each.name) == each.rent
      expect planner.credits(each.name) == each.listed_credits(world)
    }

    expect planner.objects() == objects.map(each => each.name).sorted()
  }
}

test "objects with no size or rent keep to the model" (seed: u64) {
  expect_to_keep_to_model(seed, has_terms: false)
}

test "objects whose sizes and rents change keep to the model" (seed: u64) {
  expect_to_keep_to_model(seed, has_terms: true)
}

test "objects that are pinned and unpinned keep to the model" (seed: u64) {
  expect_to_keep_to_model(seed, has_terms: each(false, true), has_pins: true)
}

// With this many, some tallies are added up along their paths, and others at every site.
test "objects on a network with hubs keep to the model" (seed: u64) {
  expect_to_keep_to_model(seed, has_terms: true, has_pins: true, unused: 32 + Int(seed % 200))
}

test "under steady demand, copies settle in a region that no other beats" (seed: u64) {
  var rng = random.new(seed)
  world = World.random(edit rng, 8)
  var planner = world.planner(edit rng)
  _ = add_object(edit planner, world, edit rng, "a")
  reports = List.filled_by(1 + rng.below(6), _ => world.random_report(edit rng))
  for period in 0..=world.names.size {
    for each in reports {
      planner.report("a", world.names[each.site], each.reads, each.writes)
    }

    plans = planner.end_period().plans
    if period == world.names.size { expect plans.is_empty() }
    while planner.next_step("a") is some(step) { planner.confirm(step) }
  }

  holders = Set.of(planner.copies("a").map(name => world.site(name)))
  best = world.all_regions().map(region => world.cost(region, reports)).min()
  expect best == world.cost(holders, reports)
}

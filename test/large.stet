// Runs the planner on large networks, and with many objects.

import copies { Action, Change, Link, Planner, Step }

fn planner_with(size: Int, parent_of: fn(Int) -> Int) -> Planner {
  links = List.filled_by(size - 1, at => Link { a: "{at + 1}", b: "{parent_of(at + 1)}", cost: 1 })
  Planner.new(List.filled_by(size, site => "{site}"), links)
}

// Ends the period, and takes all of its steps. Returns how many there were.
fn settle(edit planner: Planner, title: Str) -> Int {
  start = Clock.monotonic()
  var steps = 0
  for plan in planner.end_period().plans {
    while planner.next_step(plan.object) is some(step) {
      planner.confirm(step)
      steps += 1
    }
  }

  Console.print("{title}: {steps} steps in {Clock.monotonic() - start}")
  steps
}

fn star_grows_and_shrinks(size: Int) -> Bool {
  var planner = planner_with(size, _ => 0)
  planner.add("a", ["0"])
  for site in 1..size { planner.report("a", "{site}", reads: 1) }
  grown = settle(edit planner, "a star grows")
  planner.report("a", "0", writes: 1)
  shrunk = settle(edit planner, "a star shrinks")
  grown == size - 1 and shrunk == size - 1 and planner.copies("a") == ["0"]
}

fn line_loses_its_ends(size: Int) -> Bool {
  var planner = planner_with(size, site => site - 1)
  planner.add("a", List.filled_by(size, site => "{site}"))
  for site in 0..size { planner.report("a", "{site}", writes: 1) }
  settle(edit planner, "a line shrinks") == 2
}

fn every_object_moves(size: Int, objects: Int) -> Bool {
  var planner = planner_with(size, site => (site - 1) / 4)
  for object in 0..objects {
    planner.add("{object}", ["{object % size}"])
    planner.report("{object}", "{(object + 1) % size}", writes: 3)
  }

  settle(edit planner, "many objects move") == 2 * objects
}

// Each object is at the hub, and has one read. `toward` gives the hub's neighbor on the way to a
// reader. The limit is the owner's.
fn objects_with_one_read_are_quick(
  take planner: Planner,
  objects: Int,
  hub: Int,
  reader_of: fn(Int) -> Int,
  toward: fn(Int) -> Int,
) -> Bool {
  for object in 0..objects {
    planner.add("{object}", ["{hub}"])
    planner.report("{object}", "{reader_of(object)}", reads: 1)
  }

  start = Clock.monotonic()
  plans = planner.end_period().plans
  time = Clock.monotonic() - start
  Console.print("{objects} objects have one read each: {time}")

  time < 3s and plans.size == objects and plans.all(plan => {
    object = plan.object.to_int() else panic("each name is a number")
    action = Action.copy_to("{toward(reader_of(object))}", "{hub}")
    steps: List<Step> = [Step { object: plan.object, period: 1, action }]
    plan.changes == [Change { kind: :expand, saving: 1, steps }]
  })
}

fn reads_at_leaves_are_quick(size: Int, hub: Int, objects: Int) -> Bool {
  sites = List.filled_by(size, site => "{site}")
  leaves = List.filled_by(size, site => site).filter(site => site != hub)
  star = Planner.new(sites, leaves.map(leaf => Link { a: "{hub}", b: "{leaf}", cost: 1 }))
  objects_with_one_read_are_quick(
    star,
    objects,
    hub,
    object => leaves[object % leaves.size],
    leaf => leaf,
  )
}

fn reads_far_down_are_quick(size: Int, objects: Int) -> Bool {
  tree = planner_with(size, site => (site - 1) / 10)
  objects_with_one_read_are_quick(
    tree,
    objects,
    0,
    object => size - 1 - object,
    reader => {
      var site = reader
      while site > 10 { site = (site - 1) / 10 }
      site
    },
  )
}

// The limit is hundreds of times what this should take, so that a slow machine passes too.
fn idle_objects_are_quick(size: Int, children: Int, objects: Int) -> Bool {
  var planner = planner_with(size, site => (site - 1) / children)
  for object in 0..objects {
    planner.add("{object}", [if object % 2 == 0 { "0" } else { "{object % size}" }])
  }

  // One object with requests mustn't make the others slow.
  planner.report("0", "1", reads: 1)

  start = Clock.monotonic()
  settle(edit planner, "many objects are idle") == 1 and Clock.monotonic() - start < 5s
}

// Every object has a copy at site 0 and one beside it, and drops one in the second period. Half of
// them have the first pinned.
fn idle_objects_with_rent_are_quick(size: Int, children: Int, objects: Int) -> Bool {
  var planner = planner_with(size, site => (site - 1) / children)
  for object in 0..objects {
    planner.add("{object}", ["0", "1"])
    planner.set_size("{object}", 2)
    planner.set_rent("{object}", 1)
    if object % 2 == 1 { planner.pin("{object}", "0") }
  }

  start = Clock.monotonic()
  steps = List.filled_by(3, _ => settle(edit planner, "many idle objects pay rent"))
  steps == [0, objects, 0]
    and Clock.monotonic() - start < 5s
    and planner.copies("0") == ["1"]
    and planner.copies("1") == ["0"]
}

// Each step has to find the credits that it ends without looking through them all.
fn star_earns_its_changes(size: Int) -> Bool {
  var planner = planner_with(size, _ => 0)
  planner.add("a", ["0"])
  planner.set_size("a", 2)
  start = Clock.monotonic()
  for site in 1..size { planner.report("a", "{site}", reads: 1) }
  if settle(edit planner, "a star earns credit") != 0 { return false }

  // With no rent, these have nothing to do.
  for _ in 0..100_000 { _ = planner.end_period() }
  planner = Planner.restore(planner.save())
  if planner.credits("a").size != size - 1 { return false }

  for site in 1..size { planner.report("a", "{site}", reads: 1) }
  grown = settle(edit planner, "a star with credit grows")
  planner.set_rent("a", 1)
  shrunk = List.filled_by(2, _ => settle(edit planner, "an idle star pays rent"))
  grown == size - 1 and shrunk == [0, size - 1] and Clock.monotonic() - start < 20s
}

// Each pin has to find the credit that it ends without looking through them all.
fn star_is_pinned_everywhere(size: Int) -> Bool {
  var planner = planner_with(size, _ => 0)
  planner.add("a", List.filled_by(size, site => "{site}"))
  planner.set_size("a", 2)
  planner.set_rent("a", 1)
  start = Clock.monotonic()
  if settle(edit planner, "a star earns credit for its drops") != 0 { return false }

  for site in 0..size { planner.pin("a", "{site}") }
  planner = Planner.restore(planner.save())
  if planner.pins("a").size != size or not planner.credits("a").is_empty() { return false }

  pinned = List.filled_by(2, _ => settle(edit planner, "a pinned star pays rent"))
  for site in 0..size { planner.unpin("a", "{site}") }
  unpinned = List.filled_by(2, _ => settle(edit planner, "an unpinned star pays rent"))
  pinned == [0, 0] and unpinned == [0, size - 1] and Clock.monotonic() - start < 20s
}

// Each of these pins looks through the steps that are left.
fn large_plan_loses_drops(size: Int, pins: Int) -> Bool {
  var planner = planner_with(size, _ => 0)
  planner.add("a", List.filled_by(size, site => "{site}"))
  planner.report("a", "0", writes: 1)
  _ = planner.end_period()

  start = Clock.monotonic()
  for site in size - pins..size { planner.pin("a", "{site}") }
  Console.print("took {pins} drops out of a large plan in {Clock.monotonic() - start}")
  while planner.next_step("a") is some(step) { planner.confirm(step) }
  planner.copies("a").size == pins + 1
}

// Every object has two copies, one of them at site 0, and a report. Some have a drop at site 0
// left, and its credit.
fn saves_are_small_and_quick(size: Int, children: Int, objects: Int, with_steps: Int) -> Bool {
  var planner = planner_with(size, site => (site - 1) / children)
  for object in 0..objects {
    planner.add("{object}", ["0", "1"])
    planner.set_size("{object}", 1)
  }

  for object in 0..with_steps { planner.report("{object}", "1", writes: 1) }
  _ = planner.end_period()
  for object in 0..objects {
    planner.report("{object}", "{object % size}", reads: 3, writes: 2)
  }

  start = Clock.monotonic()
  save = planner.save()
  restored = Planner.restore(save)
  time = Clock.monotonic() - start
  Console.print("saved and restored {save.size} bytes in {time}")

  time < 5s
    and save.size < 100 * (size + objects)
    and restored.save() == save
    and restored.next_step("0")?.action == :drop_at("0")
}

fn large_plan_is_restored_quickly(size: Int) -> Bool {
  var planner = planner_with(size, _ => 0)
  planner.add("a", List.filled_by(size, site => "{site}"))
  planner.report("a", "0", writes: 1)
  _ = planner.end_period()

  start = Clock.monotonic()
  restored = Planner.restore(planner.save())
  Clock.monotonic() - start < 5s and restored.next_step("a") == planner.next_step("a")
}

// Runs every check, even after one has failed, and names those that did.
fn main() -> u8 {
  var results = Map<Text, Bool>()
  results["a star grows and shrinks"] = star_grows_and_shrinks(200_000)
  results["a line loses its ends"] = line_loses_its_ends(200_000)
  results["every object moves"] = every_object_moves(1000, 100_000)
  for (size, hub) in [(10_000, 0), (200_000, 0), (200_000, 199_999)] {
    results["reads at leaves are quick, on {size} sites with the hub at {hub}"] =
      reads_at_leaves_are_quick(size, hub, 100_000)
  }

  results["reads far down are quick"] = reads_far_down_are_quick(200_000, 100_000)
  for children in [1, 4, 200_000] {
    results["idle objects are quick, with {children} sites to a parent"] =
      idle_objects_are_quick(200_000, children, 100_000)
    results["idle objects with rent are quick, with {children} sites to a parent"] =
      idle_objects_with_rent_are_quick(200_000, children, 100_000)
  }

  results["a star earns its changes"] = star_earns_its_changes(200_000)
  results["a star is pinned everywhere"] = star_is_pinned_everywhere(200_000)
  results["a large plan loses drops"] = large_plan_loses_drops(200_000, 1000)
  for children in [1, 4, 10_000] {
    results["saves are small and quick, with {children} sites to a parent"] =
      saves_are_small_and_quick(10_000, children, 100_000, 10_000)
  }

  results["a large plan is restored quickly"] = large_plan_is_restored_quickly(200_000)

  failures = results.filter((_, has_passed) => not has_passed).keys()
  for title in failures { Console.print("FAILED: {title}") }
  if failures.is_empty() { 0 } else { 1 }
}

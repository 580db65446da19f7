// Runs README.md's routine for starting again, word for word, on a fake disk and fake sites.

import copies { Link, Planner, Step }
import io
import system { FakeDisk }

// Call this after each period, with the objects that have a plan or are unfinished.
fn take_steps(edit planner: Planner, objects: [Text]) {
  loop {
    steps = objects.filter_map(object => planner.next_step(object))
    if steps.is_empty() { return }

    io.save("planner.save", planner.save())
    for step in steps {
      if carry_out(step) { planner.confirm(step) } else { planner.give_up(step) }
    }
  }
}

// Call this after a restart.
fn start_again() -> Planner {
  var planner = Planner.restore(io.read("planner.save"))
  for object in planner.objects() {
    step = planner.next_step(object) else continue

    // Look at the sites. Only answer false if the step didn't happen, and never will.
    if has_happened(step) { planner.confirm(step) } else { planner.give_up(step) }
  }

  planner
}

// README.md only gives these in words.
fn store(planner: Planner) { io.save("planner.save", planner.save()) }

fn pin(edit planner: Planner, object: Str, site: Str) { planner.pin(object, site) }

fn put_back_pin(edit planner: Planner, object: Str, site: Str) { planner.pin(object, site) }

const readme: [u8] = embed "../README.md"
const this_file: [u8] = embed "routine.tests"

test "the routine here is the one in README.md" {
  section = readme.cut_bytes("\n## Starting again\n").1 else panic("no such section")
  code = section.cut_bytes("import local/copies \{ Planner }\n").1 else panic("no routine")
  expect this_file.contains(code.cut_bytes("```").0)
}

// The real copies, which outlive a restart.
port Sites {
  carry_out(step: Step)
}

shared type FakeSites { copies: Set<(Text, Text)> = Set() }

FakeSites is Sites {
  fn carry_out(edit self, step: Step) {
    match step.action {
      :copy_to(site, from) => {
        expect @copies.has((step.object, from))
        _ = @copies.add((step.object, site))
      }
      :drop_at(site) => _ = @copies.swap_remove((step.object, site))
    }
  }
}

with Sites = FakeSites {}, Fs, Disk, FileInfo, FileControl = FakeDisk.new()

fn carry_out(step: Step) -> Bool {
  Sites.carry_out(step)
  has_happened(step)
}

fn has_happened(step: Step) -> Bool {
  match step.action {
    :copy_to(site, _) => Sites.copies.has((step.object, site))
    :drop_at(site) => not Sites.copies.has((step.object, site))
  }
}

fn real_copies(object: Str) -> List<Text> {
  Sites.copies.keys().filter(held => held.0 == object).map(held => held.1).sorted()
}

fn add(edit planner: Planner, object: Str, site: Str) {
  _ = Sites.copies.add((object, site))
  planner.add(object, [site])
}

// The power fails, and whatever wasn't synced is lost.
fn restart() -> Planner {
  Disk.restart(0)
  start_again()
}

// a -2- b -3- c, with a stored plan to move o from a to b.
fn about_to_move() -> Planner {
  links = [Link { a: "a", b: "b", cost: 2 }, Link { a: "b", b: "c", cost: 3 }]
  var planner = Planner.new(["a", "b", "c"], links)
  add(edit planner, "o", "a")
  planner.report("o", "b", writes: 10)
  expect planner.end_period().plans[0].changes.map(change => change.kind) == [:move]
  store(planner)
  planner
}

fn expect_a_stays(edit planner: Planner) {
  expect planner.copies("o") == ["a", "b"] and planner.pins("o") == ["a"]
  expect planner.next_step("o") is none
  take_steps(edit planner, planner.objects())
  expect real_copies("o") == ["a", "b"]
}

const copying = Step { object: "o", period: 1, action: :copy_to("b", "a") }

test "a pin outlives a restart, though no step is left to store a save for" {
  var planner = about_to_move()
  pin(edit planner, "o", "a")
  expect carry_out(copying)
  planner.confirm(copying)

  planner = restart()
  expect_a_stays(edit planner)
}

test "a pin that a restart caught is put back, though its copy's drop is then next" {
  var planner = about_to_move()
  expect carry_out(copying)
  planner.pin("o", "a")

  planner = restart()
  put_back_pin(edit planner, "o", "a")
  expect_a_stays(edit planner)
}

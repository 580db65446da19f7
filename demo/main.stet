// A photo is read in Tokyo, then everywhere, and is then edited in Lima. Its copies follow.

import copies { Link, Planner }

data Requests { site: Text, reads: Int = 0, writes: Int = 0 }

// A real program would send or delete the object here, and fail if it couldn't.
fn carry_out(step: copies.Step) {
  match step.action {
    :copy_to(site, from) => Console.print("    copy from {from} to {site}")
    :drop_at(site) => Console.print("    drop at {site}")
  }
}

fn run_period(edit planner: Planner, requests: [Requests]) {
  for each in requests { planner.report("photo", each.site, each.reads, each.writes) }
  for plan in planner.end_period().plans {
    for change in plan.changes {
      Console.print("  {change.kind.name}, to save {change.saving}")
    }

    // A drop only comes from next_step once its replacement has been confirmed.
    while planner.next_step(plan.object) is some(step) {
      carry_out(step)
      planner.confirm(step)
    }
  }

  Console.print("  held at {planner.copies("photo").join(", ")}")
}

fn main() {
  var planner = Planner.new(
    ["lima", "miami", "paris", "tokyo"],
    [
      Link { a: "lima", b: "miami", cost: 10 },
      Link { a: "miami", b: "paris", cost: 20 },
      Link { a: "paris", b: "tokyo", cost: 30 },
    ],
  )
  planner.add("photo", ["paris"])

  Console.print("Readers in Tokyo, and a writer in Paris")
  run_period(edit planner, [
    Requests { site: "tokyo", reads: 40 },
    Requests { site: "paris", writes: 2 },
  ])

  Console.print("Readers in Tokyo and Lima")
  run_period(edit planner, [
    Requests { site: "tokyo", reads: 40 },
    Requests { site: "lima", reads: 25 },
  ])

  Console.print("Only a writer in Lima, for three periods")
  for _ in 0..3 {
    run_period(edit planner, [Requests { site: "lima", writes: 8 }])
  }
}

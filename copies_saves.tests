// What a save keeps, and which saves are refused. tests/old_saves.tests has those of each form.

import ./tests/old_saves { with_all_of_form_3 }
import ./tests/samples { about_to_move, line, restarted, step, wait, with_o }

test "a drop that's under way at a restart still holds back the other copy's" {
  var planner = with_o(line(), ["a", "b"])
  planner.report("o", "b", writes: 5)
  _ = planner.end_period()
  planner = restarted(planner)
  planner.report("o", "a", writes: 5)
  expect planner.end_period() == Review { plans: [], unfinished: ["o"] }
  expect planner.next_step("o") == step(1, :drop_at("a"))
}

test "a move goes on across restarts, one step at a time" {
  var planner = with_o(line(), ["a"])
  (copying, dropping) = (step(1, :copy_to("b", "a")), step(1, :drop_at("a")))
  planner.report("o", "b", writes: 5)
  expect planner.end_period().plans[0].changes
    == [Change { kind: :move, saving: 10, steps: [copying, dropping] }]

  planner = restarted(planner)
  expect planner.confirm(dropping) fails :not_next_step(_)
  planner.confirm(copying)

  planner = restarted(planner)
  expect planner.copies("o") == ["a", "b"] and planner.next_step("o") == dropping
  expect planner.confirm(copying) fails :not_next_step(_)
}

test "a restart keeps the period's reports and its number, so an old answer is refused" {
  var planner = about_to_move()
  first_try = step(1, :copy_to("b", "a"))
  planner.give_up(first_try)
  planner.report("o", "b", writes: 3)

  planner = restarted(planner)
  planner.report("o", "b", writes: 2)
  (copying, dropping) = (step(2, :copy_to("b", "a")), step(2, :drop_at("a")))
  expect planner.end_period().plans[0].changes
    == [Change { kind: :move, saving: 10, steps: [copying, dropping] }]
  expect planner.confirm(first_try) fails :not_next_step(_)
  expect planner.next_step("o") == copying
}

test "a restart doesn't change the order in which credits are saved" {
  var planner = with_o(line(), each(["a", "b"], ["b", "a"]), size: 10)
  planner.report("o", "b", writes: 1)
  wait(edit planner, "c", reads: 4)
  expect planner.credits("o").map(each => each.kind) == [:expand, :contract]

  // Only the restored one prices this period.
  var restored = restarted(planner)
  wait(edit planner)
  wait(edit restored)
  expect restored.save() == planner.save()
}

test "a save doesn't grow for a credit of 0" {
  var planner = with_o(line(), ["a"], size: 10)
  size = planner.save().size
  wait(edit planner, "b", reads: 4)
  expect planner.save().size > size
  wait(edit planner, "a", writes: 4)
  expect planner.save().size == size
}

test "a save that's cut short, added to or changed in any byte is refused" {
  save = about_to_move().save()
  for byte in 0..256 { expect Planner.restore(save + [u8(byte)]) fails :damaged }
  for at in 0..save.size {
    expect Planner.restore(save[..at]) fails :damaged

    var changed = copy save
    for difference in 1..256 {
      changed[at] = save[at] ^ u8(difference)
      expect Planner.restore(changed) fails :damaged
    }
  }
}

test "a save in another form is refused" {
  other_form = each("copies 4\n", "copies 10\n", "")
  save = envelope.wrap(concat([other_form, bytes.encode(about_to_move().to_saved())]))
  expect Planner.restore(save) fails :unknown_form
}

test "a save with a matching checksum is refused if its periods are impossible" {
  (planned_in, period) = each((2, 2), (3, 2), (-1, 0), (1, Int.max_value()))
  var saved = about_to_move().to_saved()
  saved.objects["o"].planned_in = planned_in
  saved.period = period
  expect Planner.restore(envelope.wrap(concat([form, bytes.encode(saved)]))) fails :damaged
}

// Takes every step of two periods. `add` only accepts copies that are connected and not empty.
fn Planner.expect_to_work(edit self) {
  for _ in 0..2 {
    for object in @objects.keys() {
      while @next_step(object) is some(next) {
        expect @pins(object).all(site => next.action != :drop_at(site))
        @confirm(next)
        expect @confirm(next) fails :not_next_step(_)
        @add("a new name", @copies(object))
        @remove("a new name")
      }
    }

    expect @end_period().plans.all(plan => plan.changes.all(change => change.saving > 0))
  }
}

test "a changed save whose checksum was made to match is refused, or gives a sound planner" {
  contents = concat([form, bytes.encode(with_all_of_form_3().to_saved())])
  var accepted = 0
  for at in 0..contents.size {
    var changed = copy contents
    for byte in 0..256 {
      changed[at] = u8(byte)
      var planner = Planner.restore(envelope.wrap(changed)) catch _ { continue }
      planner.expect_to_work()
      accepted += 1
    }
  }

  // Otherwise only the unchanged copies were accepted.
  expect accepted > contents.size
}

// Restores a save that was written in each form. Users keep their saves, so the bytes at the end of
// this file have to go on being read. Never write them anew.
//
// Each `with_all_of_form_` function has to keep building just the Planner that its form's save
// holds. A new form gets a new function and a new save.

import codec
import copies { Change, Credit, Plan, Planner }
import ./samples { line, step, with_o }

fn restored_from(hex: Str) -> Planner {
  Planner.restore(codec.from_hex(hex.replace("\n", "")) else panic("it isn't hex"))
}

// This is the Planner in `save_in_form_1`. It has each kind of change, a half-done move, and reads
// and writes.
fn with_all_of_form_1() -> Planner {
  var planner = with_o(line(), ["a"])
  planner.add("p", ["c"])
  planner.add("q", ["b", "a"])
  planner.report("p", "b", writes: 1)
  planner.report("q", "c", reads: 3, writes: 2)
  planner.report("o", "b", writes: 5)
  planner.confirm(planner.end_period().plans[0].changes[0].steps[0])
  planner.add("r", ["b"])
  planner.report("r", "c", reads: 300)
  planner.report("r", "a", writes: 7)
  planner
}

test "a save in the first form can still be restored" {
  var planner = restored_from(save_in_form_1)
  expect planner.save() == with_all_of_form_1().save()
  expect planner.objects().all(name => planner.size(name) == 0 and planner.rent(name) == 0)
  expect planner.objects().all(name => planner.credits(name).is_empty())
  expect planner.objects().all(name => planner.pins(name).is_empty())
  expect planner.copies("o") == ["a", "b"] and planner.next_step("o") == step(1, :drop_at("a"))

  review = planner.end_period()
  expect review.unfinished == ["o", "p", "q"]
  expect review.plans is [Plan { object: "r", changes: [Change { saving: 879, .. }] }]
}

// This is the Planner in `save_in_form_2`. It adds sizes, rents and each kind of credit, one of
// which is above its price.
fn with_all_of_form_2() -> Planner {
  var planner = with_all_of_form_1()
  planner.add("s", ["a"])
  planner.add("t", ["a", "b"])
  for name in ["s", "t"] {
    planner.set_size(name, 10)
    planner.set_rent(name, 1)
    planner.report(name, "b", reads: 4)
  }

  _ = planner.end_period()
  planner.set_size("s", 2)
  planner.report("t", "c", reads: 300, writes: 7)
  planner
}

test "a save in the second form can still be restored" {
  planner = restored_from(save_in_form_2)
  expect planner.save() == with_all_of_form_2().save()
  expect planner.objects().all(name => planner.pins(name).is_empty())
  expect planner.size("s") == 2 and planner.rent("s") == 1
  expect planner.credits("s").map(each => (each.kind, each.amount)) == [(:expand, 7), (:move, 8)]
  expect planner.credits("t") == [Credit { kind: :contract, site: "a", neighbor: "b", amount: 1 }]
}

// This is the Planner in `save_in_form_3`. It adds pins on a lone copy with credit, and on both
// copies of a pair.
pub fn with_all_of_form_3() -> Planner {
  var planner = with_all_of_form_2()
  planner.pin("s", "a")
  planner.add("u", ["b", "c"])
  planner.pin("u", "c")
  planner.pin("u", "b")
  planner
}

test "a save in the third form can still be restored" {
  planner = restored_from(save_in_form_3)
  expect planner.save() == with_all_of_form_3().save()
  expect planner.pins("s") == ["a"] and planner.pins("u") == ["b", "c"]
}

const save_in_form_1 = """
  00000000000000b2fd10c84f636f7069657320310a83ad88ddd4cdde68416f82bd4a1a8184311324708cd783e6604200
  0160a103503b5988dfd9c05d78010001417082bd4a1a8184311324708cd783e660410260a103503b5988dfd9c05f1802
  0101417182bd4a1a8184311324708cd783e66042010060a203503b5988dfd9c01b590102c05d78010001417282bd4a1a
  8184311324708cd783e662000741016202192c01600082b82e57ea4161a2033016df3064db004162020141630302
  """

const save_in_form_2 = """
  00000000000001524c22b9e6636f7069657320320a83ad88ddd4cdde6c416f82bd4a1a81873113247023a4aacb8cd783
  e6fcfa60420001600060a103503b5988dfd9c05d7801000001417082bd4a1a81873113247023a4aacb8cd783e6fcfa60
  4102600060a103503b5988dfd9c05f1802010001417182bd4a1a81873113247023a4aacb8cd783e6fcfa604201006000
  60a203503b5988dfd9c01b590102c05d7801000001417282bd4a1a81873113247023a4aacb8cd783e6fcfa6041016000
  60a103503b5988dfd9c01b5901020002417382bd4a1a81873113247023a4aacb8cd783e6fcfa604100a202cc39207307
  83503b5988dfd9c01b5900010883503b5988dfd9c05f1800010160600200417482bd4a1a81873113247023a4aacb8cd7
  83e6fcfa620207420001a102cc3920730183503b5988dfd9c05d780100016202192c01600a0082b82e57ea4161a20330
  16df3064db004162020141630303
  """

const save_in_form_3 = """
  000000000000017d18f3cec0636f7069657320330a83ad88ddd4cdde6e416f82bd4a1a81883113247023a4aacb8cd7f8
  d783e6fcfa6042000160006040a103503b5988dfd9c05d7801000001417082bd4a1a81883113247023a4aacb8cd7f8d7
  83e6fcfa60410260006040a103503b5988dfd9c05f1802010001417182bd4a1a81883113247023a4aacb8cd7f8d783e6
  fcfa6042010060006040a203503b5988dfd9c01b590102c05d7801000001417282bd4a1a81883113247023a4aacb8cd7
  f8d783e6fcfa60410160006040a103503b5988dfd9c01b5901020002417382bd4a1a81883113247023a4aacb8cd7f8d7
  83e6fcfa604100a102cc3920730783503b5988dfd9c01b59000101604100600200417482bd4a1a81883113247023a4aa
  cb8cd7f8d783e6fcfa620207420001a102cc3920730183503b5988dfd9c05d780100016202192c0140600a00417582bd
  4a1a81883113247023a4aacb8cd7f8d783e6fcfa6042010260006042020160000082b82e57ea4161a2033016df3064db
  004162020141630303
  """

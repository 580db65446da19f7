# copies
This Stet package decides which sites of a tree network should hold a copy of each object. More copies make reading cheaper and writing dearer, and the right balance shifts with demand. The package only decides, and your program moves the data.

You give a **Planner** your sites, the cost of each link between them, and where each object's copies are now. Then you repeat three things:

1. You report the reads and writes that begin at each site during a **period**, which lasts as long as you like.
2. You end the period, and get a **plan** for each object whose copies should change. A plan is a list of **changes**, each of which adds, drops or moves one copy, and says how much it would have saved in that period.
3. You carry out each change's **steps**, which make or drop a copy, and tell the Planner how each one went.

An object always has a copy, and its copies always form one connected **region** of the tree.

## A first program
Make a project with `stet new app tool empty`, and in its folder run `stet add PATH_TO_THIS_FOLDER local/copies`. Put this in src/main.stet, and run `stet run`.

```stet
import local/copies { Link, Planner }

fn main() {
  var planner = Planner.new(["lima", "paris", "tokyo"], [
    Link { a: "lima", b: "paris", cost: 20 },
    Link { a: "paris", b: "tokyo", cost: 30 },
  ])
  planner.add("photo", ["paris"])
  planner.report("photo", "tokyo", reads: 40)
  planner.report("photo", "paris", writes: 2)

  for plan in planner.end_period().plans {
    for change in plan.changes { Console.print("{change.kind.name} saves {change.saving}") }
    while planner.next_step(plan.object) is some(step) {
      if carry_out(step) { planner.confirm(step) } else { planner.give_up(step) }
    }
  }

  Console.print(planner.copies("photo").join(", "))
}

// Send or delete the object here. Return false only if you know that it didn't happen.
fn carry_out(step: copies.Step) -> Bool {
  match step.action {
    :copy_to(site, from) => Console.print("copy from {from} to {site}")
    :drop_at(site) => Console.print("drop at {site}")
  }

  true
}
```
It prints:
```text
expand saves 1140
copy from paris to tokyo
paris, tokyo
```
A copy in Tokyo spares 40 reads the link that costs 30, but 2 writes then have to cross it, so it saves 38 × 30 = 1,140. demo/main.stet follows an object through five periods. **If your program may restart, follow the routine under "Starting again" too.**

## Taking the steps
A plan lists all of its steps so that you can see them, but **only act on the one from `next_step`,** which holds back a drop until its replacement is confirmed. Answer it with `confirm` if it's done, or with `give_up` if it didn't happen. Different objects' steps can be under way at the same time.

- If you can't tell whether a step happened, try it again until you know. A drop that you give up has to have left its copy whole.
- Giving up a step ends its change, and the plan's other changes go ahead with the same savings. To turn a plan down, give up its steps.
- A move is one change, with a copy and then a drop. If you give up the drop, both copies stay, which may cost more until a later period drops one.
- An object with steps left is **unfinished**. If a period ends then, the object loses that period's reports and gets no new plan. `remove` refuses it with `has_steps_left`.

## Size and rent
Until you say otherwise, making and keeping a copy are free. An object's **size** says that sending it over a link costs as much as that many requests. Its **rent** is what each copy costs per period, at any site.

```stet
import local/copies { Link, Planner }

fn main() {
  var planner = Planner.new(["paris", "tokyo"], [Link { a: "paris", b: "tokyo", cost: 30 }])
  planner.add("film", ["paris"])
  planner.set_size("film", 10)
  planner.set_rent("film", 50)

  for period in 1..=9 {
    planner.report("film", "paris", reads: 20)
    if period <= 3 { planner.report("film", "tokyo", reads: 5) }
    for plan in planner.end_period().plans {
      for change in plan.changes { Console.print("{period}: {change.kind.name}") }

      // A real program would carry out each step first.
      while planner.next_step(plan.object) is some(step) { planner.confirm(step) }
    }
  }
}
```
This prints `3: expand` and `9: contract`. Shipping the film costs 10 × 30 = 300. A copy in Tokyo saves 5 × 30 − 50 = 100 a period, so it takes three periods to earn that. Once Tokyo stops reading, the copy stays until its rent adds up to the 300 that getting it back would cost.

You can set either number at any time, and a period is priced with those in force at its end. Neither may be negative, and a size may be at most `request_limit()`. A rent or a report is also refused if the object's requests times the links' total cost, plus its rent times the number of sites, would then pass the largest Int. Before you use rent, read "Putting an object right".

## Pins
**Pin** a copy that has to stay whatever the demand, such as the one at an object's home. An object may have several pins, at any size and rent.

```stet
import local/copies { Link, Planner }

fn main() {
  var planner = Planner.new(["paris", "tokyo"], [Link { a: "paris", b: "tokyo", cost: 30 }])
  planner.add("ledger", ["paris", "tokyo"])
  planner.set_rent("ledger", 5)
  planner.pin("ledger", "paris")
  _ = planner.end_period()

  // A real program would carry out each step first.
  while planner.next_step("ledger") is some(step) { planner.confirm(step) }
  Console.print(planner.copies("ledger").join(", "))
}
```
This prints `paris`. Without the pin, it's the copy in Tokyo that stays.

- Only a confirmed copy can be pinned, and any other site is refused with `no_copy_at`.
- **A pin is refused with `drop_is_next` while that copy's drop is the next step,** since the drop may be under way. If you haven't begun it, give it up and then pin. If you have, answer it first.
- A pin takes any later drop of that copy out of the object's steps, and unpinning doesn't bring it back. The other steps stay, in order. So does a move's copy, though the move's saving no longer applies, and you may give it up.

## How it decides
A read pays for the links to the nearest copy. A write pays once for each link that it needs to reach every copy. Every copy pays rent. Each change works across one link, so copies travel one link in each period.

| Change | Steps | What it saves in a period |
|-|-|-|
| `expand` | Copy to a neighbor | The link's cost times the reads from the neighbor's side less the writes from the other side, minus one rent. |
| `contract` | Drop a copy at an end of the region | The link's cost times the writes from the other side less the reads from its own side, plus one rent. |
| `move` | Copy a lone copy to a neighbor, then drop the original | The link's cost times the requests from the neighbor's side less the rest. |

Shipping isn't part of a saving. Instead, each possible change has a **price**, which is the size times its link's cost, and a **credit**, which starts at 0. When a period ends, and the object isn't unfinished, the change's saving is added to its credit, which is then kept between 0 and the price. The change is **due** if its credit equals its price, and it saves more than 0 in this period. A move's drop never waits for credit of its own.

A change loses its credit as soon as a confirmed step or a pin makes it impossible. Dropping or moving a pinned copy isn't possible, so it holds back no other change, and its credit starts from 0 after unpinning.

A plan is made of the due changes, with these exceptions:
- A lone copy moves only if that saves strictly more than all of its due expansions together. The plan is then that move alone.
- A contraction is left out if one of the plan's expansions copies from its site. Of a last pair, at most one goes.

NOTES.md has the finer rules, such as the order of a plan's changes.

## Starting again
A Planner is a plain value in memory, and a step can outlive it. So store its saves, where they would survive a power loss, and follow this routine:

1. **Store a save after every period, whether or not it has a plan,** since any period may change the credits. Store one too when you've made a Planner, added or removed objects, set sizes or rents, or turned down a plan. One save can cover many calls.
2. **Store a save after each pin or unpin.** It lasts from the moment that this save is stored, and not from the call. Until then a restart may catch it, so first note the request somewhere that outlives your program.
3. **Act on a step only once a save in which it's the next step has been stored.** One save can cover a step of every object, but a move's drop needs a later save than its copy.
4. **After a restart, restore the latest save, find out what became of each next step, and answer it.** If one may still be under way, wait for it or stop it first. Never try a drop again at a site that you've pinned.
5. **Put back each pin that the restart caught, before you take any step.** A drop that the pin took out is back among the steps. If it's next, it hasn't begun, so give it up and then pin. If an unpin was caught, just unpin again. Then take the steps that are left, before the next period ends.

```stet
import io
import local/copies { Planner }

// All that you've told the Planner lasts from the moment that this returns.
fn store(planner: Planner) { io.save("planner.save", planner.save()) }

fn pin(edit planner: Planner, object: Str, site: Str) {
  planner.pin(object, site)
  store(planner)
}

fn unpin(edit planner: Planner, object: Str, site: Str) {
  planner.unpin(object, site)
  store(planner)
}

// Call this straight after each period, even one with no plans, with the objects that have a plan
// or are unfinished. After a restart, call it with all of them.
fn take_steps(edit planner: Planner, objects: [Text]) {
  loop {
    store(planner)
    steps = objects.filter_map(object => planner.next_step(object))
    if steps.is_empty() { return }

    for step in steps {
      if carry_out(step) { planner.confirm(step) } else { planner.give_up(step) }
    }
  }
}

// Call this after a restart.
fn start_again() -> Planner {
  var planner = Planner.restore(io.read("planner.save"))
  for object in planner.objects() {
    step = planner.next_step(object) else continue

    // Look at the sites. Only answer false if the step didn't happen, and never will.
    if has_happened(step) { planner.confirm(step) } else { planner.give_up(step) }
  }

  planner
}

// Call this after `start_again` and before `take_steps`, for each pin that a restart caught.
fn put_back_pin(edit planner: Planner, object: Str, site: Str) {
  // No step is under way yet, so it's safe to give this one up.
  if planner.next_step(object) is some(step) and step.action == :drop_at(site) {
    planner.give_up(step)
  }

  pin(edit planner, object, site)
}
```
You write `carry_out` and `has_happened`. With this routine, a restart between periods changes no credit. **It can still lose whatever came after the latest stored save:**

- **Reports may be lost.** The period is priced without them, unless you make them again. Those in the save are kept, and would count twice.
- **The end of a period may be lost,** with its plans and what it did to the credits. That period then goes on.
- **Any `add`, `remove`, `set_size`, `set_rent`, `pin` or `unpin` may be lost.** Make those calls again in order, with `put_back_pin` for a pin, before you take any step. Until then, the credit that a removal or a pin forgot is back.
- **Answers to steps may be lost.** `start_again` finds out each next step's again. Later steps that you gave up are back, so give them up again.
- **A change is lost if its next step hadn't happened,** since `start_again` gives that step up. The change keeps its credit, so a later period may propose it again. If the step was a move's drop, both copies stay.

**An older save, or a Planner made afresh, can't know of later steps, or tell their answers from its own.** It might drop the only other copy while a drop is under way, or take an old confirmation for its own copy's and release a drop too soon. The same goes for two Planners in use at once. So if the latest save is lost or refused, don't fall back on an older one. Wait until no step is under way and no answer can still arrive, make a new Planner, `add` each object where it really is, and set its size, rent and pins before a period ends. All credit then starts from 0.

`restore` fails with `damaged` for bytes that are empty, cut short, added to or changed, and with `unknown_form` for a save in a form that this version doesn't know. Its checksum is for accidents, and won't stop someone who rewrites a save on purpose. A save from before pins opens with none, and one from before sizes and rents also has every size, rent and credit at 0. Those older versions can't read this one's saves.

## Putting an object right
**With rent, the copies may stay far from the best region for good,** since a change looks across only one link. No call warns you of this, so compare the rent that an object pays with what its requests cost.

- **A useful copy may never be made.** If readers are two links away, a copy there may be worth two rents, while one halfway isn't worth one. Neither is then made.
- **Useless copies may stay.** Only a copy at an end can go, so ends that earn their rent hold every copy between them. Take a line of 100 sites, whose two end links cost 1,000 and the others 1, with a copy at each site, a rent of 500 and one read at each end. Each period costs 50,000, where a lone copy would cost 2,597, and there's never a plan.
- **A pin can keep the copies from their readers,** since it also stops a move. Let a–b cost 1 and b–c cost 1,000, with a pinned copy at a, a rent of 20 and 10 reads at c. Each period costs 10,030, where copies at all three sites would cost 60. If the pin can go, unpinning lets the copy move.

To put the copies where you want them, for this or any other reason:

1. Take or give up the object's steps. Note its `size`, `rent` and `pins`, and the sites that you've chosen, somewhere that outlives your program. Those sites have to be connected, and include each pin.
2. `remove` the object, and **store a save before you touch a copy,** or a restart would bring it back where it used to be.
3. Make the new copies, and only drop the others once those are complete.
4. `add` it at its new sites, set its size, rent and pins again, and store a save before the next period ends. If you restart before that save, go on from your note.

It loses its credit and this period's reports, so do this just after a period. Later periods plan for it as for any object, so it may move again.

## How long it takes
- **Ending a period** takes time for each object's own copies, reports, credits, pins and plan, and for the tree's depth at each report, but not for the other sites. For 100,000 objects with one read each, that was about 0.1 s on 1,000, 10,000 or 200,000 sites, whether they made a star or had two or ten to a parent.
- **A deep network is slower,** up to one pass over its sites for each object with requests. With those readers in the far half of a line, it was 0.3 s on 1,000 sites, 2.5 s on 10,000 and 55 s on 200,000.
- **An object with no requests adds almost nothing.** If it has rent, or its size was just lowered, it takes time only for its own copies, credits and pins.
- **A save's size and time don't grow with sites times objects.** For 10,000 sites and 100,000 objects, each with two copies and a report, and a tenth with a step and a credit, a save was about 5 MB, and saving and restoring it took 0.1 s.
- **A wide plan is slow under the routine,** which stores a whole save for each step of the longest plan. For one object that expands to every leaf of a star of 10,000 sites, that took 1.6 s without the disk.
- **A new pin** takes time for the object's steps that are left, which was 0.5 ms for 200,000 of them, and for a lone copy's credits.
- **Releasing your program** proves some of the package's claims again, which took about half a minute the first time.

## The calls
| Call | What it does |
|-|-|
| `Planner.new(sites, links)` | It makes a Planner with just those sites, links and costs, and no objects. They have to form a tree, and each link costs a whole number, at least 1. |
| `add(object, sites)` | It succeeds just if the name is new, and the sites are known, connected and not empty. The object then has those copies, a size and a rent of 0, and no pins, credit, reports or steps. |
| `remove(object)` | It succeeds just if the object is known and has no steps left. It forgets the object, with its size, rent, pins, credit and reports. |
| `report(object, site, reads, writes)` | It succeeds just if the object and site are known, and the counts aren't negative and stay within the limits. It adds those reads and writes at that site, and changes nothing else. |
| `end_period()` | It clears every object's reports, and changes no copies, sizes or rents. In its result, `unfinished` has just the objects with steps left, which keep those steps and their credit. Each other object has at most one of the `plans`, whose steps are the ones that `next_step` will return. |
| `next_step(object)` | It returns the first of the steps that are left, if there is one. |
| `confirm(step)` | It accepts the next step and no other, records just that copy or drop, and leaves the later steps. A change that's no longer possible loses its credit, and the others keep theirs. |
| `give_up(step)` | It accepts the next step and no other, changes no copies or credit, and discards just the rest of that change. So if a move's copy fails, its drop never comes. |
| `set_size(object, size)`, `set_rent(object, rent)` | Each succeeds just if the object is known and the number is within its limits. It sets that number, which `size(object)` or `rent(object)` then returns, and leaves the other number, copies, reports, steps and credit alone. |
| `pin(object, site)` | It succeeds just if the site has a confirmed copy whose drop isn't the next step. It adds that pin, takes out just that drop, and forgets just the credit for dropping or moving that copy. It leaves the other pins, copies, size, rent and reports alone, and does nothing if the copy was pinned. |
| `unpin(object, site)` | It succeeds just if the object and site are known. It takes away that pin, if there is one, and changes nothing else. |
| `objects()` | It returns each object's name once, in order. |
| `copies(object)`, `pins(object)` | They return just the sites with a confirmed copy, or just the pinned ones, in order of name. |
| `credits(object)` | It returns just the changes whose credit is above 0, each with that `amount`. Expansions come first, then contractions and then moves, each in order of `site`. That's the site that would get a copy, or lose one in a contraction, and `neighbor` is the other end of its link. |
| `save()`, `Planner.restore(bytes)` | Saving returns bytes for you to store, and changes nothing. Restoring them succeeds, up to period 2^62. It gives the same network and period, and the same objects in the same order, each with the same copies, pins, size, rent, credits, reports and steps. A save that's cut short, added to or changed in any one byte is refused. |
| `request_limit()` | It returns the most requests that an object may have in a period. That's the most whose cost would fit in an Int if each crossed every link, so savings are exact. |

## What's proved
The table of calls is proved, apart from the details that "What's only tested" names. So are the rules below, for every network and any order of calls. The claims are in copies.stet and copies_saves.stet, and their vocabulary is in copies_vocabulary.stet and core/period.stet.

**The proofs don't reach across a restart.** A restored Planner knows only what's in its save, so it may ask you to drop a copy that you pinned after the save, or accept a step that you answered after it.

- An object always has a copy, and every site between two of its copies has one too, even between steps.
- The next step is a drop only if a neighbor has a confirmed copy, and the rest stay connected. It's a copy only if its source is a neighbor that has one.
- A pinned site has a copy, and no step that's left or newly planned drops it. Only `pin`, `unpin` and `remove` change an object's pins.
- Every proposed change lowers the period's cost, rent included, by exactly the saving that it shows, whichever of the plan's other changes were made first. A move needs both of its steps to save that, so it may not if its drop is given up or taken out by a pin.
- When a period ends, an object with no steps left gets just the credits that "How it decides" gives it. No other call raises a credit.
- An object with no steps left gets a plan if any of its changes is due. The plan has only due changes, and leaves one out only for the reasons under "How it decides". Its first change saves at least as much as any due expansion.
- A move is proposed only if it saves more than all of the due expansions together. If a due move does, the plan is a move that saves at least as much.
- A change isn't due until it would have saved its price over some run of the latest priced periods. That's proved only one period at a time, supposing that its earlier credit was earned in the same way.
- A step that has been confirmed, given up or discarded is never accepted again by that Planner, even if its object is removed and added back.
- While an object has steps left, only `confirm` and `give_up` change its next step or its copies. Only they and `pin` change its later steps.
- A call that's refused changes nothing, and a call about one object changes no other.
- Whatever bytes `restore` is given, a Planner that it returns keeps these rules from then on, because `restore` checks the save on every call. It can't check the past, such as whether a saved credit was earned or a saved step saves anything.
- Whatever has been reported or set, every cost, saving and price fits in an Int.
- No index, sum or other check in the package's own code can panic, apart from the count of periods, which would if it passed the largest Int.

The proofs define cost by the messages that cross each link, and a rent for each copy (core/cost.stet). They believe what you say about each step, suppose that nothing else makes or drops a copy, and take Stet's own library to work as it says. They don't cover running out of memory, or of room in a List or a Map.

## What's only tested
- The cost by links equals the cost of following each request along its path. tests/against_model.tests compares the package with such a model, on random trees where objects come and go, sizes, rents and pins change, calls are refused, and steps overlap, fail and are answered twice.
- No restart loses a last copy or drops one too soon, so long as you act on a step only once a save in which it's next has been stored. tests/restarts.tests stores saves at random, among restarts, pins and removals, while steps are under way, fail and are answered late.
- The routine under "Starting again" keeps every pin, and a restart between periods changes no credit. tests/routine.tests runs its code word for word, while the disk and the steps fail and the power is cut.
- A restored Planner answers each later call as the saved one would have.
- Saves in today's form and the two before it can be read, and one in another form is refused. A save doesn't grow for a credit of 0.
- `Planner.new` accepts every valid tree, and refuses a site or a link that's listed twice.
- A refused call gives the right error. `copies`, `pins` and `credits` list nothing twice, and `credits` is in order.
- A plan's changes are in order, the right one of a last pair goes, and other ties are broken as they should be.
- Over a whole history of calls, no change is proposed until some run of periods has saved its price.
- An object that has never had a pin gets the plans that it did before there were pins, and, if its size and rent have always been 0, before there were those. The model's earlier checks still run on such objects.
- Under steady demand, with no size, rent or pins, the copies settle in a region that no other beats. This is compared with a search of every region, on trees of up to 8 sites.
- Calls finish on large inputs, saves stay small, and objects take no time for other sites. On 200,000 sites, test/large.stet runs one object with requests everywhere, 100,000 with one read each, and 100,000 idle ones, with rent and without. It also pins 200,000 copies of one object. test/unused_sites.stet adds 200,000 sites to random trees, and checks the plans and the time.
- Another project can release a program that uses the package. test/release.sh releases the first three examples here and a program that makes every call, and slow/release_each_call.sh releases one for each call alone.

## Working on the package
`.ci/run` proves the claims and runs the tests.

| Where | What's there |
|-|-|
| copies*.stet | The Planner, which is all that a user imports. |
| core/ | The workings, which know sites by number. Start at placement.stet, which is one object, and planning.stet, which chooses its plan. A file whose name ends in `_proof` has its module's lemmas. |
| NAME.tests | The tests of NAME.stet beside it, which can see its private names. |
| tests/ | The tests that only make a user's calls, with a file for each topic, and their helpers. `stet test` runs them in a sandbox, with simulated time. |
| test/ | Scripts, which need a real clock or other programs. Stet only looks for scripts in a folder of this name, and `stet test --scripts` runs them. |
| slow/ | A script that takes too long for `.ci/run`. Run it by hand after you change a claim or a proof. |

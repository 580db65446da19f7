# copies
A Stet package that decides which sites of a tree network should hold each object. You report the reads and writes that each site sees. After each period it says where to make and drop copies, and how much that saves. It only decides, and you move the data.

Add it to a project with `stet add PATH_TO_THIS_FOLDER local/copies`.

```stet
import local/copies { Link, Planner }

fn main() {
  var planner = Planner.new(["lima", "paris", "tokyo"], [
    Link { a: "lima", b: "paris", cost: 20 },
    Link { a: "paris", b: "tokyo", cost: 30 },
  ])
  planner.add("photo", ["paris"])
  planner.report("photo", "tokyo", reads: 40)
  planner.report("photo", "paris", writes: 2)

  for plan in planner.end_period().plans {
    for change in plan.changes { Console.print("{change.kind.name} saves {change.saving}") }
    while planner.next_step(plan.object) is some(step) {
      if carry_out(step) { planner.confirm(step) } else { planner.give_up(step) }
    }
  }

  Console.print(planner.copies("photo").join(", "))
}

// Send or delete the object here. Return false only if you know that it didn't happen.
fn carry_out(step: copies.Step) -> Bool {
  match step.action {
    :copy_to(site, from) => Console.print("copy from {from} to {site}")
    :drop_at(site) => Console.print("drop at {site}")
  }

  true
}
```
This prints `expand saves 1140`, `copy from paris to tokyo` and `paris, tokyo`. demo/main.stet follows an object through five periods. If a step could outlive your program, follow the routine under "Starting again" too.

| Call | What it does |
|-|-|
| `Planner.new(sites, links)` | Takes the network, which has to be a tree. Each link costs a whole number, at least 1. |
| `add(object, sites)`, `remove(object)` | Starts or stops looking after an object. Its copies have to be connected. An object with steps left can't be removed. |
| `report(object, site, reads, writes)` | Adds to the requests that began at a site in this period. |
| `end_period()` | Returns `plans`, each with an object's changes in order, and `unfinished`, the objects that still have earlier steps. |
| `next_step(object)` | Returns the one step that's safe to take now. |
| `confirm(step)`, `give_up(step)` | Says that the step is done, or that it didn't happen. |
| `copies(object)` | Returns the sites that hold the object, going by the steps that you've confirmed. |
| `save()`, `Planner.restore(bytes)` | Turns a Planner into bytes for you to store, and back into one that answers every call as it would have. |
| `request_limit()` | Returns the most requests that an object may have in a period. That's the largest Int divided by the links' total cost, so that savings are exact. |

## How it decides
A read pays for the links to the nearest copy. A write pays once for each link that it needs to reach every copy. Each change works across one link:

| Change | Steps | It's proposed when |
|-|-|-|
| `expand` | Copy to a neighbor | The reads from the neighbor's side outnumber the writes from the other side, unless the plan is a move. |
| `contract` | Drop a copy at an end of the region | The writes from the other side outnumber the reads from its own side. Of a last pair, only one goes. |
| `move` | Copy to a neighbor, then drop the original | The copy is a lone one, most requests come from that neighbor's side, and moving saves strictly more than expanding would. The plan is then that move alone. |

Copies travel one link in each period. Ending a period takes time in proportion to the sites times the objects that had requests, and an object with none adds almost nothing. For 100,000 objects with one read each, that was 0.2 s on 1,000 sites, 1.6 s on 10,000 and 34 s on 200,000. It was about nine times as long when their copies were at the hub of a star.

## Taking the steps
- A plan lists all of its steps, so that you can see them. **Only act on the one from `next_step`,** which holds back a drop until its replacement is confirmed.
- Giving up a step ends its change, and the plan's other changes go ahead with the same savings. If you give up a move's drop, both copies stay, which may cost more until a later period drops one.
- If you can't tell whether a step happened, try it again until you know. A drop that you give up has to have left its copy whole.
- While an object has steps left, it gets no new plan, and `remove` refuses it with `has_steps_left`. To turn a plan down, give up its steps.
- Different objects' steps can be under way at the same time.

## Starting again
A Planner is a plain value in memory, and a step can outlive it. So store its saves, and follow this routine:

1. **Act on a step only once a save in which it's the next step has been stored,** so that it would survive a power loss. One save can cover a step of every object, but a move's drop needs a later save than its copy.
2. **After a restart, restore the latest save, find out what became of each next step, and answer it.** If one may still be under way, wait for it or stop it first.

```stet
import io
import local/copies { Planner }

// Call this after each period, with the objects that have a plan or are unfinished.
fn take_steps(edit planner: Planner, objects: [Text]) {
  loop {
    steps = objects.filter_map(object => planner.next_step(object))
    if steps.is_empty() { return }

    io.save("planner.save", planner.save())
    for step in steps {
      if carry_out(step) { planner.confirm(step) } else { planner.give_up(step) }
    }
  }
}

// Call this after a restart, with all of your objects.
fn start_again(objects: [Text]) -> Planner {
  var planner = Planner.restore(io.read("planner.save"))
  for object in objects {
    next = planner.next_step(object) catch :unknown_object(_) { none }
    step = next else continue

    // Look at the sites. Only answer false if the step didn't happen, and never will.
    if has_happened(step) { planner.confirm(step) } else { planner.give_up(step) }
  }

  planner
}
```
Whatever you told the Planner after the latest save is lost, so add or remove those objects again. If you remove an object in order to change its copies yourself, store a save before you touch them, or a restart would bring it back where it used to be.

**An older save, or a Planner made afresh, can't know of later steps, or tell their answers from its own.** It might drop the only other copy while a drop is under way, or take an old confirmation for its own copy's and release a drop too soon. The same goes for two Planners in use at once. So if the latest save is lost or refused, don't fall back on an older one. Wait until no step is under way and no answer can still arrive, make a new Planner, and `add` each object where it really is.

`restore` fails with `damaged` for bytes that are empty, cut short, added to or changed, and with `unknown_form` for a save in a form that this version doesn't know. Its checksum is for accidents, and won't stop someone who rewrites a save on purpose.

## What's proved
These are proved of the Planner's own calls, for every network and any order of calls. The claims are in copies.stet and copies_saves.stet, and the terms that they use are in copies_terms.stet.

- An object always has a copy, and every site between two of its copies has one too, even between steps.
- The next step is a drop only if a neighbor has a confirmed copy, and the rest stay connected. It's a copy only if its source is a neighbor that has one.
- Every proposed change lowers the period's cost, by exactly the saving that it shows, whichever of the plan's other changes were made first.
- If any one expansion, contraction or move would lower the cost, an object with no steps left gets a plan.
- No one expansion or move would save a lone copy more than its plan's first change. If that's a move, each expansion would save less.
- A step that has been confirmed, given up or discarded is never accepted again by that Planner, even if its object is removed and added back.
- While an object has steps left, only `confirm` and `give_up` change its steps or its copies.
- A call that's refused changes nothing, and a call about one object changes no other.
- Whatever bytes `restore` is given, everything in this list holds for the Planner that it returns. That's because `restore` checks the saved network, copies, reports and steps each time that it's called.
- Whatever has been reported, every cost and saving fits in an Int.
- No index, sum or other check in the package's own code can panic, apart from the count of periods (see below).

| Call | What's proved of it |
|-|-|
| `Planner.new` | If it succeeds, its tree has just the sites, links and costs that you gave, and no objects. |
| `add` | It succeeds just if the name is new, and the sites are known, connected and not empty. The object then has those copies, with no requests or steps. |
| `remove` | It succeeds just if the object is known and has no steps left, and forgets it. |
| `report` | It succeeds just if the object and site are known, and the counts aren't negative and stay within the limit. It adds those reads and writes at that site, and changes nothing else. |
| `end_period` | It clears every object's requests, and changes no copies. `unfinished` has just the objects with steps left, and they keep those steps. Each other object has at most one plan, whose steps are the ones that will be released. |
| `next_step` | It returns the first of the steps that are left. |
| `confirm` | It accepts the next step and no other, makes just that copy or drop, and leaves the later steps. |
| `give_up` | It accepts the next step and no other, changes no copies, and discards just the rest of that change. So if a move's copy fails, its drop is never released. |
| `copies` | It returns just the sites with a confirmed copy, in order of name. |
| `save`, `restore` | Saving changes nothing. Restoring a save succeeds, up to period 2^62. It gives the same network and period, and the same objects in the same order, each with the same copies, reports and steps. A save that's cut short, added to or changed in any one byte is refused. |
| `request_limit` | It's the most requests whose cost would fit in an Int, if each crossed every link. |

The proofs define cost by the messages that cross each link (core/cost.stet). They believe what you say about each step, suppose that nothing else makes or drops a copy, and take Stet's own library to work as it says.

## What's only tested
- That the cost by links equals the cost of following each request along its path. tests/ compares the package with such a model, on random trees where objects come and go, calls are refused, and steps overlap, fail and are answered twice.
- That the routine under "Starting again" is safe. tests/restarts.tests follows it through random restarts and removals, while steps are under way, fail and are answered late.
- That a restored Planner, which holds the same things, also answers each later call the same way.
- That a save in another form is refused, and that one in today's form can still be read.
- That `Planner.new` accepts every valid tree, and refuses a site or a link that's listed twice.
- Which error a refused call gives, and that `copies` names no site twice.
- That a plan has every expansion and contraction in the table under "How it decides", the order of its changes, and how other ties are broken.
- That a lone copy moves just if that saves more than all of its expansions together.
- That under steady demand, the copies settle in a connected region that no other beats. This is compared with a search of every region, on trees of up to 8 sites.
- That calls finish on large inputs, and that idle objects take little time. test/large.stet runs one busy object on 200,000 sites, 100,000 busy ones on 1,000 sites, and 100,000 idle ones on 200,000 sites.
- That a save's size and time don't grow with sites times objects. For 10,000 sites and 100,000 objects, each with two copies, a report and a step, a save was under 5 MB, and saving and restoring it took 0.2 s.

## What's checked at run time
The count of periods would panic if it passed the largest Int. The proofs also don't cover running out of memory, or of room in a List or a Map.

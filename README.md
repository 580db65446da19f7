# copies
A Stet package that decides which sites of a tree network should hold each object. You report the reads and writes that each site sees. After each period it says where to make and drop copies, and how much that saves. It only decides, and you move the data.

Add it to a project with `stet add PATH_TO_THIS_FOLDER local/copies`.

```stet
import local/copies { Link, Planner }

fn main() {
  var planner = Planner.new(["lima", "paris", "tokyo"], [
    Link { a: "lima", b: "paris", cost: 20 },
    Link { a: "paris", b: "tokyo", cost: 30 },
  ])
  planner.add("photo", ["paris"])
  planner.report("photo", "tokyo", reads: 40)
  planner.report("photo", "paris", writes: 2)

  for plan in planner.end_period().plans {
    for change in plan.changes { Console.print("{change.kind.name} saves {change.saving}") }
    while planner.next_step(plan.object) is some(step) {
      if carry_out(step) { planner.confirm(step) } else { planner.give_up(step) }
    }
  }

  Console.print(planner.copies("photo").join(", "))
}

// Send or delete the object here. Return false only if you know that it didn't happen.
fn carry_out(step: copies.Step) -> Bool {
  match step.action {
    :copy_to(site, from) => Console.print("copy from {from} to {site}")
    :drop_at(site) => Console.print("drop at {site}")
  }

  true
}
```
This prints `expand saves 1140`, `copy from paris to tokyo` and `paris, tokyo`. demo/main.stet follows an object through five periods.

| Call | What it does |
|-|-|
| `Planner.new(sites, links)` | Takes the network, which has to be a tree. Each link costs a whole number, at least 1. |
| `add(object, sites)`, `remove(object)` | Starts or stops looking after an object. Its copies have to be connected. |
| `report(object, site, reads, writes)` | Adds to the requests that began at a site in this period. |
| `end_period()` | Returns `plans`, each with an object's changes in order, and `unfinished`, the objects that still have earlier steps. |
| `next_step(object)` | Returns the one step that's safe to take now. |
| `confirm(step)`, `give_up(step)` | Says that the step is done, or that it didn't happen. |
| `copies(object)` | Returns the sites that hold the object, going by the steps that you've confirmed. |
| `request_limit()` | Returns the most requests that an object may have in a period. That's the largest Int divided by the links' total cost, so that savings are exact. |

## How it decides
A read pays for the links to the nearest copy. A write pays once for each link that it needs to reach every copy. Each change works across one link:

| Change | Steps | It's proposed when |
|-|-|-|
| `expand` | Copy to a neighbor | The reads from the neighbor's side outnumber the writes from the other side. |
| `contract` | Drop a copy at an end of the region | The writes from the other side outnumber the reads from its own side. Of a last pair, only one goes. |
| `move` | Copy to a neighbor, then drop the original | A lone copy shouldn't expand, and most requests come from that neighbor's side. |

Copies travel one link in each period. Ending a period takes time in proportion to the sites times the objects, which was about half a second for 1,000 sites and 100,000 objects.

## Taking the steps
- A plan lists all of its steps, so that you can see them. **Only act on the one from `next_step`,** which holds back a drop until its replacement is confirmed.
- Giving up a step ends its change, and the plan's other changes go ahead with the same savings. If you give up a move's drop, both copies stay, which may cost more until a later period drops one.
- If you can't tell whether a step happened, try it again until you know. A drop that you give up has to have left its copy whole.
- An object gets no new plan while it has steps left. To turn a plan down, give up its steps.
- Different objects' steps can be under way at the same time. A Planner is a plain value in memory, so after a restart, make a new one and `add` each object where it really is.

## What's proved
These hold for every tree, region and demand, in every call that returns.
- An object always has a copy, and every site between two of its copies has one too, even between steps.
- The next step is a drop only if a neighbor has a confirmed copy, and the rest stay connected. It's a copy only if its source has one.
- Every proposed change lowers the period's cost, by exactly its saving, whichever of the plan's other changes were made first.
- If any one expansion, contraction or move would lower the cost, an object with no steps left gets a plan.
- `confirm` and `give_up` accept the next step and no other, and a call that's refused changes nothing.

The first four are proved of the code in core/, which numbers the sites, and defines cost by the messages that cross each link.

## What's only tested
- The Planner's own work around that code: building the tree from your links, adding up your reports, finding each object, and turning the results back into names and steps.
- That the cost by links equals the cost of following each request along its path. tests/ compares the package with such a model, on random trees where steps overlap, fail and are answered twice.
- That a plan has every expansion and contraction in the table above, and that a late answer never matches a later step.
- That under steady demand, the copies settle in a connected region that no other beats. This is compared with a search of every region, on trees of up to 8 sites.
- That nothing panics. Indexes and sums that aren't proved are checked at run time.

# Notes

## Open questions
- **Should steps outlive a restart?** Here a new Planner knows nothing of an old one's steps. If an old drop is still under way, the other copy can be dropped too. A new Planner can also take an old answer for its own. README.md tells users to guard against both. The alternative is a Planner that can be saved with its steps.
- **How large a network has to be quick?** Here each object that had any request costs a walk of the whole tree, so 100,000 of them on 200,000 sites take half a minute. The alternative is to count only along the paths that requests took, which needs new proofs of the counts.
- **What does a period cost?** SPEC.md doesn't say. Here a read pays for the links to the nearest copy, and a write pays once for each link that it needs to reach every copy. Storing a copy is free, and so is making one, so a large object moves as readily as a small one, and an idle object keeps all of its copies.
- **Is a move one change or two?** Here it's one change of two steps, a copy and then a drop. The move lowers the cost, though its first step alone doesn't.
- **May a link be free?** Here it must cost at least 1. No change across a free link strictly lowers the cost, so copies would be stuck behind it however much was read on the other side.
- **What if a period ends before an object's steps are done?** Here it keeps those steps, since the user may be in the middle of one. It gets no new plan, and its counts for that period are discarded. There's no time limit, so a step that's never answered holds its object still for good.

## Rules that must always hold
1. An object always has a copy, and its copies are one connected part of the tree, even between steps and when steps fail.
2. I'm never told to drop a copy until I've confirmed the one that replaces it.
3. Every change that's proposed lowers the cost of the period just observed, by exactly the saving that it predicts.
4. If a copy, a drop or a move across one link would have saved anything, I'm given a plan.
5. A call that's refused changes nothing, and a Planner never takes a late or repeated answer to one of its steps for the answer to another.

## Other rules
- A plan has its expansions first and then its contractions, each with the largest saving first.
- If both of an object's two copies are worth dropping, the one that saves more goes. On a tie, the one nearer to the first site that was listed goes.
- Names are compared exactly, byte for byte. A site that's named twice in `add` counts once.
- Removing an object discards this period's reports for it.
- A period is priced as if the copies that an object has at its end had been there throughout.
- The network is fixed once a Planner is made, and its links' costs have to add up to no more than the largest Int.

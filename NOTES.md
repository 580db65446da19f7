# Notes

## Open questions
None.

## Rules that must always hold
1. An object always has a copy, and its copies are one connected part of the tree, even between steps and when steps fail.
2. I'm never told to drop a copy until I've confirmed the one that replaces it.
3. I'm never told to drop a copy while it's pinned. So a pin is refused, with `drop_is_next`, while that copy's drop is the next step, since the drop may be under way. If I follow the routine in README.md, no restart makes me drop a copy that I've pinned and not unpinned.
4. Every change that's proposed lowers the cost of the period just observed, rent included, by exactly the saving that it predicts.
5. No change is proposed until, over some run of its object's latest priced periods, it would have saved at least its price. If any change is due, which means that its credit equals its price and it saves more than 0 in this period, I'm given a plan.
6. A call that's refused changes nothing, and a Planner never takes a late or repeated answer to one of its steps for the answer to another.
7. If I follow the routine, then no restart, and no removing and adding back, loses an object's last copy or releases a drop before its replacement is confirmed, and a restart between periods changes no credit.
8. No call can tell a restored Planner from the one that was saved. Saves are kept across upgrades, so every version has to read those of all earlier ones.
9. A damaged save is refused, and never crashes my program.
10. When a period ends, an object may take time for its own copies, reports, credits, pins and plan, and for the tree's depth at each of those, but not for all the other sites. An idle one, with rent or without, may take time for its own copies, credits and pins, and never in proportion to all the sites, however deep the tree is.
11. A separate project can release a program that makes any or all of the package's calls.

## Other rules
- A plan has its expansions first and then its contractions, each with the largest saving first.
- If both of an object's two copies are due to be dropped, and the plan copies from neither, the one that saves more goes. On a tie, the one nearer to the first site that was listed goes.
- A move's first step doesn't lower the cost by itself, so if a pin takes out the drop, the copy may cost more than it saves.
- Names are compared exactly, byte for byte. A site that's named twice in `add` counts once.
- After a size is lowered, a credit may be above its price until a period is priced.
- A report that's refused for its count names the most requests that its object can have at its rent. A rent that's too large names the most that this period's requests leave room for.
- Steps have no time limit, so one that's never answered holds its object still for good.
- A period is priced as if the copies that an object has at its end had been there throughout.
- The network is fixed once a Planner is made, and its links' costs have to add up to no more than the largest Int.
- A save whose checksum matches is still refused as damaged if it breaks one of the Planner's rules, or if its period is past 2^62. No real Planner gets that far, and a later one could overflow the count.

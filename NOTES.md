# Notes

## Open questions
None.

## Rules that must always hold
1. An object always has a copy, and its copies are one connected part of the tree, even between steps and when steps fail.
2. I'm never told to drop a copy until I've confirmed the one that replaces it.
3. Every change that's proposed lowers the cost of the period just observed, rent included, by exactly the saving that it predicts.
4. If any change is due, I'm given a plan. A change is due if its credit equals its price and it saves more than 0 in this period.
5. A call that's refused changes nothing, and a Planner never takes a late or repeated answer to one of its steps for the answer to another.
6. If I follow the routine in README.md, then no restart, and no removing and adding back, loses an object's last copy or releases a drop before its replacement is confirmed.
7. No call can tell a restored Planner from the one that was saved.
8. A damaged save is refused, and never crashes my program.
9. No change is proposed until, over some run of its object's latest priced periods, it would have saved at least its price.
10. An object that has never had a pin gets exactly the plans that it got before there were pins. If its size and rent have always been 0 too, it gets those that it got before there were sizes and rents.
11. An idle object, with rent or without, doesn't take time in proportion to all the sites. It may take time for its own copies, credits and pins.
12. I'm never told to drop a copy while it's pinned.
13. A pin is refused, with `drop_is_next`, while that copy's drop is the next step, since the drop may be under way.
14. If I follow the routine, no restart makes me drop a copy that I've pinned and not unpinned.
15. If I follow the routine, a restart between periods changes no credit.
16. When a period ends, an object may take time for its own copies, reports, credits, pins and plan, and for the tree's depth at each of those, but not for all the other sites.
17. A separate project can release a program that makes any or all of the package's calls.

## Other rules
- A plan has its expansions first and then its contractions, each with the largest saving first.
- If both of an object's two copies are due to be dropped, and the plan copies from neither, the one that saves more goes. On a tie, the one nearer to the first site that was listed goes.
- Dropping or moving a pinned copy isn't a possible change, so it has no credit, is never due, and holds back no other change.
- A pin takes its copy's drop out of the steps for good. The other steps stay, in order, even a move's copy, which may then cost more than it saves.
- Names are compared exactly, byte for byte. A site that's named twice in `add` counts once.
- Removing an object discards its size, its rent, its credit, its pins and this period's reports for it.
- A smaller size doesn't lower any credit until a period is priced, so until then a credit may be above its price.
- A report that's refused for its count names the most requests that its object can have at its rent. A rent that's too large names the most that this period's requests leave room for.
- A move is one change. It lowers the cost, though its first step alone doesn't.
- An object that's unfinished when a period ends loses that period's counts, and that period isn't priced. Steps have no time limit, so one that's never answered holds its object still for good.
- A period is priced as if the copies that an object has at its end had been there throughout, at the size and rent that it has then.
- The network is fixed once a Planner is made, and its links' costs have to add up to no more than the largest Int.
- Saves are kept across upgrades, so later versions have to go on reading this one's, and those from before pins, and before sizes and rents. A save doesn't grow for a credit of 0.
- A save whose checksum matches is still refused as damaged if it breaks one of the Planner's rules, or if its period is past 2^62. No real Planner gets that far, and a later one could overflow the count.

# Notes

## Open questions
- **Should a Planner list its objects?** Here it doesn't, so after a restart you ask `next_step` about each object in your own list. One that you miss is safe, and shows up in `unfinished` if it has steps left.

## Rules that must always hold
1. An object always has a copy, and its copies are one connected part of the tree, even between steps and when steps fail.
2. I'm never told to drop a copy until I've confirmed the one that replaces it.
3. Every change that's proposed lowers the cost of the period just observed, by exactly the saving that it predicts.
4. If a copy, a drop or a move across one link would have saved anything, I'm given a plan.
5. A call that's refused changes nothing, and a Planner never takes a late or repeated answer to one of its steps for the answer to another.
6. If I follow the routine in README.md, then no restart, and no removing and adding back, loses an object's last copy or releases a drop before its replacement is confirmed.
7. No call can tell a restored Planner from the one that was saved.
8. A damaged save is refused, and never crashes my program.

## Other rules
- A plan has its expansions first and then its contractions, each with the largest saving first.
- If both of an object's two copies are worth dropping, the one that saves more goes. On a tie, the one nearer to the first site that was listed goes.
- Names are compared exactly, byte for byte. A site that's named twice in `add` counts once.
- Removing an object discards this period's reports for it.
- Making or storing a copy is free, so a large object moves as readily as a small one, and an idle object keeps all of its copies.
- A move is one change. It lowers the cost, though its first step alone doesn't.
- An object that's unfinished when a period ends loses that period's counts. Steps have no time limit, so one that's never answered holds its object still for good.
- A period is priced as if the copies that an object has at its end had been there throughout.
- The network is fixed once a Planner is made, and its links' costs have to add up to no more than the largest Int.
- Saves are kept across upgrades, so later versions have to go on reading this one's.
- A save whose checksum matches is still refused as damaged if it breaks one of the Planner's rules, or if its period is past 2^62. No real Planner gets that far, and a later one could overflow the count.

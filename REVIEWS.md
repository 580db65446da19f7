# Reviews

## 2027-01-09, after pins (ca31afb)
**No bug found.** Everything was tried from a separate program that imports the package.

- 4,000 random histories, about 7 million calls, agreed with a new model that follows each request's path. They had trees of up to 8 sites, many ties, non-ASCII names, numbers at their limits, pins, removals, late and repeated answers, and restarts. Half began in a build from before sizes and rents, and were carried forward by their saves, some through the build from before pins.
- 300,000 changed saves with matching checksums were each refused, or restored and then ended a period. None panicked. Both earlier builds refuse today's saves with `unknown_form`.
- Networks that aren't trees were refused, and README.md's examples do what it says.
- A line, a binary tree and a star of 200,000 sites, with a copy at each site or 200,000 pinned objects, took under a second each to work through, save and restore.

### For the owner to decide
These follow from what README.md or NOTES.md says, but could hurt a user. The line a–b–c is the ticket's, with costs 2 and 3.

1. **A restart can undo a pin, and the routine's "pin again" can then be refused.** On a–b–c, add o at a, report 10 writes at b, end the period and save. Pin a, and confirm the copy to b. No steps are left, so `take_steps` stores no further save, and won't until some object has a step. After a restart, `start_again` confirms the copy, and the next step is the drop at a. `pin("o", "a")` then fails with `drop_is_next`, and a caller that goes on to `take_steps` drops the home copy. Giving up that drop first works, but the routine doesn't say so, and tests/restarts.tests doesn't check that a lost pin is put back. Should the routine say to store a save after each pin, and what to do about this refusal?
2. **A pin is refused in the ticket's own opening example,** which is NOTES.md's open question. Add o at a and b with rent 5, end the period, and pin a. The ticket says that the drop is taken out. The pin fails with `drop_is_next`, and the drop stays next. The reason given is sound, since that drop may be under way.
3. **The routine stores a whole save for each step of a plan, so a wide plan takes quadratic time.** Put one object at the hub of a star, report a read at each leaf, and run README.md's `take_steps` with a `carry_out` that does nothing. It took 7 s for 10,000 sites, 24 s for 20,000 and 6.5 minutes for 50,000. Without the saves, a plan of 200,000 steps takes under a second. README.md doesn't mention this cost.
4. **With rent, the copies can stay far from the best region, and a pin also stops the move that could get there.** Let a–b cost 1 and b–c cost 1,000. Add o at a with rent 20, pin a, and report 10 reads at c in each period. There's no plan and no credit. Each period costs 10,030, where copies at all three sites would cost 60.
5. **Pinning every copy of a large plan is quadratic.** With 200,000 drops pending on a star, pinning all but the next one took 60 s. For 20,000 it took 0.5 s.

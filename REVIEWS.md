# Reviews

## 2027-01-09, after pins (ca31afb)
**No bug found.** Everything was tried from a separate program that imports the package.

- 4,000 random histories, about 7 million calls, agreed with a new model that follows each request's path. They had trees of up to 8 sites, many ties, non-ASCII names, numbers at their limits, pins, removals, late and repeated answers, and restarts. Half began in a build from before sizes and rents, and were carried forward by their saves, some through the build from before pins.
- 300,000 changed saves with matching checksums were each refused, or restored and then ended a period. None panicked. Both earlier builds refuse today's saves with `unknown_form`.
- Networks that aren't trees were refused, and README.md's examples do what it says.
- A line, a binary tree and a star of 200,000 sites, with a copy at each site or 200,000 pinned objects, took under a second each to work through, save and restore.

### For the owner to decide
These follow from what README.md or NOTES.md says, but could hurt a user. The line a–b–c is the ticket's, with costs 2 and 3.

1. **A restart can undo a pin, and the routine's "pin again" can then be refused.** On a–b–c, add o at a, report 10 writes at b, end the period and save. Pin a, and confirm the copy to b. No steps are left, so `take_steps` stores no further save, and won't until some object has a step. After a restart, `start_again` confirms the copy, and the next step is the drop at a. `pin("o", "a")` then fails with `drop_is_next`, and a caller that goes on to `take_steps` drops the home copy. Giving up that drop first works, but the routine doesn't say so, and tests/restarts.tests doesn't check that a lost pin is put back. Should the routine say to store a save after each pin, and what to do about this refusal?
2. **A pin is refused in the ticket's own opening example,** which is NOTES.md's open question. Add o at a and b with rent 5, end the period, and pin a. The ticket says that the drop is taken out. The pin fails with `drop_is_next`, and the drop stays next. The reason given is sound, since that drop may be under way.
3. **The routine stores a whole save for each step of a plan, so a wide plan takes quadratic time.** Put one object at the hub of a star, report a read at each leaf, and run README.md's `take_steps` with a `carry_out` that does nothing. It took 7 s for 10,000 sites, 24 s for 20,000 and 6.5 minutes for 50,000. Without the saves, a plan of 200,000 steps takes under a second. README.md doesn't mention this cost.
4. **With rent, the copies can stay far from the best region, and a pin also stops the move that could get there.** Let a–b cost 1 and b–c cost 1,000. Add o at a with rent 20, pin a, and report 10 reads at c in each period. There's no plan and no credit. Each period costs 10,030, where copies at all three sites would cost 60.
5. **Pinning every copy of a large plan is quadratic.** With 200,000 drops pending on a star, pinning all but the next one took 60 s. For 20,000 it took 0.5 s.

## 2027-01-09, second review (0578193)
**One bug found,** in shipping a program that uses the package. No call gave a wrong answer. This review looked where the last one didn't:

- Releasing programs that import the package, which found the bug.
- Larger trees, of 9 to 400 sites in six shapes. In 4,000 histories with restarts, objects with no pins got just the plans of the builds from before pins and before sizes and rents.
- 3,000 runs of steady demand on up to 100 sites, with sizes, rents and pins. Every saving matched a separate count of the cost. With no rent, the copies always ended in the best region that has the pins.
- README.md's routine as it's written, with real files for copies, and its process killed 3,000 times. No object lost its last copy or a pinned one, or was split.
- Eight tasks on one shared Planner, and on copies of one. No step was accepted twice. A step that went through JSON was still accepted.
- Saves of 3 million objects and of 4.4 GB, 10 million adds and removes, trees of 400,000 sites with many hubs, and idle periods after such a region had shrunk. None took over 20 s.

### Bugs
1. **A program that calls `copies(object)` can't be released, and that includes README.md's first example.**
   - **Input:** Run `stet new app tool`, and empty its src/ and test/. Run `stet add PATH_TO_THIS_FOLDER local/copies` there, put README.md's first example in src/main.stet, and run `stet needs src/main.stet --fix` and `stet release`. This was with stet 20270105-b000e3838.
   - **Right answer:** It's released as out/main. SPEC.md asks for a package that other programs import, README.md says to add it this way, and `stet release` is how a program ships.
   - **What it did:** `release: FAILED: the claim at deps/local.copies/copies_proof.stet:8 isn't proved`, and nothing was built. The detail is ``It couldn't prove `site.size <= 1 << 48` for `@network.find(site) is some(number)` (copies_terms.stet:22)``. The program's `stet prove` fails at the same line.
   - **Also fails:** README.md's example for pins, and the first example against the package at 8ea2f68 and a80b190. It doesn't help to pass `--thorough` or `--fresh`, to run `stet prove deps` first, or to copy in the package's proofs/.
   - **Passes:** The same example without its `planner.copies` line, and a program that makes every call but `copies`. So do `stet run`, `stet build` and `stet prove deps` in the failing program, and `stet release` in the package itself, even of demo/main.stet, which calls `copies`. So the package's own checks don't show it.

### For the owner to decide
These follow from what README.md or NOTES.md says, but could hurt a user. The last review's five still stand.

1. **The routine only saves when there's a step, so a restart can lose credit or bring back credit that was gone.** Take README.md's film, stored once at the start, with 20 reads in Paris and 5 in Tokyo in each period. It should expand in period 3. A program that follows the routine and restarts after every 2 periods had no plan in 200. The other way round, save after 2 such periods, and run 100 with no reads in Tokyo, which takes the credit to 0. After a restart, one period with those reads expands it, having saved 100 of its price of 300, against NOTES.md's rule 9. README.md's list of what a restart loses leaves out credit. Should the routine store a save after every period?
2. **Ending a period can take a quarter of an hour.** On a star of 200,000 sites, add 100,000 objects at the hub, and report one read of each at a leaf. `end_period` took 940 s, and 26 s with 10,000 sites, though each object has just one link in use. README.md gives this cost, but its figures come to about 5 minutes and 14 s.
3. **With rent, useless copies can stay for good.** README.md and the last review only show copies that are never made. Take a line of 100 sites, whose two end links cost 1,000 and the others 1. Add o at one end with rent 500, and report 1,000 reads at each end for 100 periods, which puts a copy at every site. Then report 1 read at each end. There was no plan in 100 periods. Each costs 50,000, where a lone copy would cost 2,597.

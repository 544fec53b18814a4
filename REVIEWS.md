# Reviews

## 2027-01-06, after waivers could leave versions out (41c1ad4)
**No bug found.**

### What I tried
All of it was from a separate program that added the package with `stet add`.
- 20,000 random comparisons, each also polled and cut, against a new model written from the spec and the tickets. They had 2 to 7 versions in any order, linked families, tolerances and one-way matches, many ties in size, and waivers that left versions out, overlapped or had to be refused. Every count, group, verdict, waiver use and finding matched.
- README's first example, and its recipe for panics, with a division by zero and a stack overflow.
- Printing NaN, tiny floats, bytes, records, escapes and very long values. Proposals for empty text, emoji and combining accents.
- Sizes. 70 versions with a tolerance on 1,000 inputs took 0.6 s. Cutting 32,767 groups with 100 waivers took 9 s.

### For the owner to decide
Each of these is as README.md or NOTES.md says, but could hurt a user.
1. **A left-out version's own wrong answer is waived.** With the camps `[[legacy, port], [rewrite]]` and a test that covers the input, (a, a, b, c) is waived, and the run has 0 disputed. So a bug in `fast` that only shows on those inputs passes. NOTES.md already asks whether it should have to take a side.
2. **`cut` knows the comparison's waivers by their reasons alone.** The ticket's case 6 gives the finding 10. With the same reason but the camps `[[legacy], [port]]`, it gives 7, which the comparison would have waived. With the same reason but a test that covers numbers below 50, the 40 is "not reproduced". Neither is refused. Should other camps be?
3. **The limit on tries doesn't limit a cut's time.** Proposals that aren't smaller aren't tries, but each is still built and measured. With `size` as the number of lines, `text_removals` and 10 tries, one line of 100,000 characters with the cause at its end took 1 s, 400,000 took 19 s, and 1,000,000 took 138 s. Each came back uncut, and finished. Measured in bytes, the last took 16 ms to reach the limit. Should README say to measure by length with the ready-made proposals?
4. **Many different findings in one group are slow to gather.** 20,000 took 1 s and 100,000 took 35 s, with no tries at all. It takes a large `inputs_per_group` and cuts that stop early.
5. **`cut`'s proof can fail with two `covers` functions for one type of waiver.** Giving test/large.stet a second one left 9 claims unproved. But a separate program with two ran correctly, was released, and proved a claim of its own about the number of groups that `cut` returns.

## 2027-01-06, a second look (57debf2)
**No wrong answer found. One minor bug: cutting can be slow where README says that it isn't.**

### What I tried
I left out the random comparisons above, and used separate programs that added the package with `stet add`.
- A `run` and a `fetch` that use files and fail in different ways, a missing file, and an iterator that fails part way.
- 60 comparisons and cuts at once, with README's recipe for panics and deadlines from 0 to 1.5 s. Each gave its whole result or failed. The recipe also took 2,000 panics among 200,000 inputs in 0.2 s.
- A poll that was copied, reported on part way, and used again after a failure. No inputs, the lowest and highest Int as sizes, and the highest as both limits.
- Names and records as versions, and 200 versions with a tolerance. Printing u8, Char, F32, i128, money, times, variants, tuples, Maps and Sets.
- Cuts that can't get far: 100,000 characters whose dispute needs over 65,536 bytes (0.5 s), or 256 scattered characters (1 s). Polling and cutting 3,000 inputs of 1 MB down to nothing took 20 MB.
- `stet release` of the package, and of a caller that uses files. The released caller printed what its plain build did.

### Bug
1. **5,000 findings can take two minutes to gather.**
   - *Input.* Poll 5,000 lists of 10,000 Ints, all 0 but the last, which is the input's position. The port differs on any list of 10,000 items. Cut with `list_removals`, the length as `size`, 5,000 inputs per group and 10 tries.
   - *Right answer.* 5,000 findings in a few seconds. README says that comparing a cut with its group's findings "is only slow once those number tens of thousands". With the position as the first item instead, the program takes 0.6 s.
   - *What it did.* It gave 5,000 findings, after 122 s. Unlike item 4 above, this is well under README's limit.

### For the owner to decide
None of these breaks a rule, but each could hurt a user.
1. **Skipping an input on which `run` fails shifts every later position.** The poll is unchanged, as README says, so the next input gets the skipped one's position. I added "R&D", "BAD", "plain", "a[b[0]]> 1" and "x & y" to a poll of README's escapers, and went on when `run` failed on "BAD". The disputes are listed at 0, 2 and 3, and not 0, 3 and 4. With README's `fetch: position => lines[position]`, `cut` then called position 2 ("plain") not reproduced, and never saw "x & y". Nothing warns of it. Should README say that positions count only the inputs that were added without failing?
2. **README's sample waivers accept any answer from the old code.** I made legacy and port answer 999 for "a\t& b", by a bug that needs the tab. Both `is_due_to` and `is_due_to_tabs` waived it, and the report showed only "a\tb". Callers copy these. Should they check that side too?
3. **A cut's memory grows with the inputs taken, even if they make one finding.** 1,000 polled inputs of 1 MB that all ended at the same 900 KB text took 871 MB. Polls are meant for inputs that don't fit in memory, and README gives no such limit for `inputs_per_group`.
4. **Two waivers with one reason can't be told apart by `unused_waivers()`.** With one used and one not, it returns that reason, and the report prints it as both used and unused. Someone who deletes waivers by that list may delete the live one. `waivers` does have each count, in order.

# Reviews

## 2027-01-06, after waivers could leave versions out (41c1ad4)
**No bug found.**

### What I tried
All of it was from a separate program that added the package with `stet add`.
- 20,000 random comparisons, each also polled and cut, against a new model written from the spec and the tickets. They had 2 to 7 versions in any order, linked families, tolerances and one-way matches, many ties in size, and waivers that left versions out, overlapped or had to be refused. Every count, group, verdict, waiver use and finding matched.
- README's first example, and its recipe for panics, with a division by zero and a stack overflow.
- Printing NaN, tiny floats, bytes, records, escapes and very long values. Proposals for empty text, emoji and combining accents.
- Sizes. 70 versions with a tolerance on 1,000 inputs took 0.6 s. Cutting 32,767 groups with 100 waivers took 9 s.

### For the owner to decide
Each of these is as README.md or NOTES.md says, but could hurt a user.
1. **A left-out version's own wrong answer is waived.** With the camps `[[legacy, port], [rewrite]]` and a test that covers the input, (a, a, b, c) is waived, and the run has 0 disputed. So a bug in `fast` that only shows on those inputs passes. NOTES.md already asks whether it should have to take a side.
2. **`cut` knows the comparison's waivers by their reasons alone.** The ticket's case 6 gives the finding 10. With the same reason but the camps `[[legacy], [port]]`, it gives 7, which the comparison would have waived. With the same reason but a test that covers numbers below 50, the 40 is "not reproduced". Neither is refused. Should other camps be?
3. **The limit on tries doesn't limit a cut's time.** Proposals that aren't smaller aren't tries, but each is still built and measured. With `size` as the number of lines, `text_removals` and 10 tries, one line of 100,000 characters with the cause at its end took 1 s, 400,000 took 19 s, and 1,000,000 took 138 s. Each came back uncut, and finished. Measured in bytes, the last took 16 ms to reach the limit. Should README say to measure by length with the ready-made proposals?
4. **Many different findings in one group are slow to gather.** 20,000 took 1 s and 100,000 took 35 s, with no tries at all. It takes a large `inputs_per_group` and cuts that stop early.
5. **`cut`'s proof can fail with two `covers` functions for one type of waiver.** Giving test/large.stet a second one left 9 claims unproved. But a separate program with two ran correctly, was released, and proved a claim of its own about the number of groups that `cut` returns.

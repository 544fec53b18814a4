# Notes

## Open questions
The spec leaves these open. Each says what the package does today.
- **Where does a family's vote go when its members disagree?** To the camp that has more than half of them. If no camp does, the family abstains.
- **Should a winner have to outnumber the unrelated versions against it?** It doesn't have to. With three families of two and a seventh version, a camp with one member of each family has no votes, and is blamed if the seventh sides with one of the other three. The alternative is to blame nobody there.
- **Can one family outvote the rest?** No. The camp with the most votes only wins if it has two unrelated versions in it. Otherwise, when all three of a routine, its port and a rewrite differ, the rewrite would be called right on its own word.
- **Does a winner need more than half of the votes?** No, only more than any other camp. So 2 to 1 to 1 names two outliers.
- **What if the test for equivalence isn't transitive,** as with a tolerance? A version may then be in two camps. The input is a disagreement, and nobody is blamed. That lets off a version that matches no other, as 5000 does beside 10, 11 and 12 with a tolerance of 1. The alternative is to blame such a version.
- **What is "smallest"?** The caller gives a measure. The example is one of the supplied inputs, and is never shrunk.
- **What does a waiver match?** One exact split, and only the examples that pass its own test.
- **Is a version's failure an answer?** Only if the caller returns it as one. Otherwise it stops the run, so that a broken harness can't pass for agreement. The package can't tell when a caller returns a cancel or an outage as an answer, so README's way to catch a panic fails on a cancel.
- **Should answers that differ always print differently?** They may look alike. Both float zeros print as 0, and a no-break or zero-width space prints as it is. `text_by` can word them. The alternative is to escape them.

## Rules that always hold
1. Versions that we declared to share ancestry cast one vote between them.
2. A tie blames nobody.
3. Every input is counted exactly once, as agreed, waived or disputed, and a poll's `add` says which.
4. An input is agreed exactly when every two of its answers are equivalent, both ways round.
5. A waiver never hides a difference other than the one that we accepted, which is its exact split on the examples that its own test covers.
6. A waiver that matched nothing is reported as unused, and one that matched something isn't.
7. Inputs that split the same way are in one group, and its example is the smallest of them.

## Other rules
- Groups are listed in the order that they were first seen, and positions count from 0.
- Camps, their members and the outliers follow the panel's order, which never changes who is blamed.
- A panel is refused if it has fewer than two versions, has one twice, or lists a relative that isn't on it.
- An input that several waivers match is waived once, and counts as a use of each of them.
- A waiver's camps may overlap, to accept a chain of near misses.
- An input that's given twice is counted twice.

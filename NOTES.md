# Notes

## Open questions
The spec leaves these open. Each says what the package does today.
- **Where does a family's vote go when its members disagree?** To the camp that has more than half of them. If no camp does, the family abstains.
- **Can one family outvote the rest?** No. The camp with the most votes only wins if it has two unrelated versions in it. Otherwise, when all three of a routine, its port and a rewrite differ, the rewrite would be called right on its own word.
- **Does a winner need more than half of the votes?** No, only more than any other camp. So 2 to 1 to 1 names two outliers.
- **What if the test for equivalence isn't transitive,** as with a tolerance? A version may then be in two camps. The input is a disagreement, and nobody is blamed.
- **What is "smallest"?** The caller gives a measure. The example is one of the supplied inputs, and is never shrunk.
- **What does a waiver match?** One exact split, and only the examples that pass its own test.
- **Is a version's failure an answer?** Only if the caller returns it as one. Otherwise it stops the run, so that a broken harness can't pass for agreement.

## Rules that always hold
1. Versions that we declared to share ancestry cast one vote between them.
2. A tie blames nobody.
3. Every input is counted exactly once, as agreed, waived or disputed, and a poll's `add` says which.
4. An input is agreed exactly when every two of its answers are equivalent, both ways round.
5. A waiver never hides a difference other than the one that we accepted, which is its exact split on the examples that its own test covers.
6. A waiver that matched nothing is reported as unused, and one that matched something isn't.
7. Inputs that split the same way are in one group, and its example is the smallest of them.

## Other rules
- Groups are listed in the order that they were first seen, and positions count from 0.
- Camps, their members and the outliers follow the panel's order, which never changes who is blamed.
- A panel is refused if it has fewer than two versions, has one twice, or lists a relative that isn't on it.
- An input that several waivers match is waived once, and counts as a use of each of them.
- A waiver's camps may overlap, to accept a chain of near misses.
- An input that's given twice is counted twice.

# Notes

## Open questions
None.

## Rules that always hold
1. Versions that we declared to share ancestry cast one vote between them.
2. A tie blames nobody.
3. Every input is counted exactly once, as agreed, waived or disputed, and a poll's `add` says which. An input that fails isn't counted, and takes no position.
4. An input is agreed exactly when every two of its answers are equivalent, both ways round.
5. A waiver never hides a difference other than the one that we accepted, in comparing or in cutting. That difference is its exact split among the versions that it names, on the examples that its own test covers. Any version that it leaves out has to side with one that it names: the two match, and every other version on the panel matches both of them or neither.
6. A waiver that matched nothing is reported as unused, and one that matched something isn't.
7. Inputs that split the same way are in one group, and its example is the smallest of them.
8. A finding shows its group's dispute, and is never larger than an input that led to it.
9. When a group is cut, each of its inputs is in exactly one finding, not reproduced, or not taken.
10. Cutting changes no count, group or verdict in the report, and uses no waiver.
11. Apart from their positions, the memory that cutting needs grows with the findings that it returns, and not with the inputs that it takes.
12. Every sample waiver, in README.md and in the demos, checks the answers on both sides.

## Other rules
- Groups are listed in the order that they were first seen.
- Camps, their members and the outliers follow the panel's order, which never changes who is blamed.
- A waiver's camps may overlap, to accept a chain of near misses.
- An input that's given twice is counted twice.
- A report's heading writes all four counts alike, as in "2,000 inputs: 1,760 agreed".
- Cutting runs the versions in the panel's order, and lists the positions that weren't reproduced in rising order.
- If cuts end at inputs that are equal but differ in size or answers, their finding has the smallest, or the first of those that was taken.

# vote
vote is a Stet package for a team that has several versions of a routine and no answer key. It runs them all on the same inputs, shows who sided with whom, and names the version that's likely to be wrong. It keeps the differences that you've accepted apart from new ones, and can cut a long input down to what causes its dispute.

Add it to a program with `stet add PATH_TO_THIS_FOLDER team/vote`.

## Running a comparison
This program, demo/main.stet, compares three word counters, and accepts that the rewrite now splits words at tabs.

```stet file=demo/main.stet
// Puts three word counters to a vote: an old routine, a port of it, and a rewrite.

import team/vote { Example, Panel, Report, Waiver }

type Version = legacy | port | rewrite

fn count_words(version: Version, line: Text) -> Int {
  match version {
    :legacy => line.split(' ').filter(word => not word.is_empty()).size
    :port => if line.is_empty() { 0 } else { line.count(" ") + 1 }
    :rewrite => line.words().count()
  }
}

// The count that legacy and the rewrite both give, if they do.
fn agreed_count(line: Text) -> Int? {
  count = count_words(:legacy, line)
  if count_words(:rewrite, line) == count { count } else { none }
}

// Covers a line if legacy took this separator for a letter, and the rewrite took it for a space. To
// check just one side, or only that the line has one, would hide any other bug on that line.
fn is_due_to(example: Example<Version, Text, Int>, separator: Str) -> Bool {
  example.answers[:legacy] == agreed_count(example.input.replace(separator, "x"))
    and example.answers[:rewrite] == agreed_count(example.input.replace(separator, " "))
}

fn waivers() -> List<Waiver<Version, Text, Int>> {
  [
    Waiver {
      reason: "tabs now separate words",
      camps: [[:legacy, :port], [:rewrite]],
      covers: is_due_to(_, "\t"),
    },
    Waiver {
      reason: "so do hyphens",
      camps: [[:legacy, :port], [:rewrite]],
      covers: is_due_to(_, "-"),
    },
  ]
}

fn compare_counters(lines: [Text]) -> Report<Version, Text, Int> {
  vote.compare(
    Panel.new(Version.all, related: [[:legacy, :port]]),
    lines,
    run: count_words,
    same: (a, b) => a == b,
    size: line => line.size,
    waivers: waivers(),
  )
}

fn main() -> u8 {
  lines: List<Text> = [
    "", "one two", "one  two three", "a  b", "name\tage", "well-known", "up\ndown",
  ]
  report = compare_counters(lines)
  Console.print("{report}")
  if report.disputed == 0 and report.unused_waivers().is_empty() { 0 } else { 1 }
}
```
```text
7 inputs: 3 agreed, 1 waived, 3 disputed

Disputed on 2 inputs: the likely outlier is port
  smallest: "a  b" (position 3)
  1 vote: legacy = 2, rewrite = 2
  0 votes: port = 3

Disputed on 1 input: it's a tie, so nobody is blamed
  smallest: "up\ndown" (position 6)
  1 vote: legacy = 1, port = 1
  1 vote: rewrite = 2

Waived on 1 input
  smallest: "name\x09age" (position 4)
  1 vote: legacy = 1, port = 1
  1 vote: rewrite = 2

Waiver used on 1 input: tabs now separate words
Unused waiver: so do hyphens
```

`compare` takes the inputs and these arguments:
- The panel lists two or more different versions, which may be cases of a variant, names or numbers. Each list in `related` names versions on the panel that share ancestry, and lists with a version in common make one *family*.
- `run` gives one version's answer for one input, and may use files or the network. If it fails, so does the comparison.
- `same` says whether two answers are equivalent. Two versions only *match* if it holds both ways round.
- `size` measures an input, so that the report can show the smallest.
- `waivers` lists the differences that you accept, if there are any.

## Reading the report
An input is *agreed* if all of its answers match, *waived* if a waiver accepts its difference, and *disputed* otherwise. The versions that match on an input form a *camp*, and the inputs that split into the same camps form a *group*. An input's *position* is its place in the run, counting from 0.

A `Report` has the counts `total`, `agreed`, `waived` and `disputed`, and the groups in `disputes` and `accepted`. Each group has its `camps`, their `votes`, a `verdict` and the `positions` of its inputs. Its example, `smallest`, is its smallest input, or the first of those. If your values can't be printed, use `text_by(show_input, show_answer)`.

Each family has one vote, which goes to the camp that has more than half of its members. If no camp does, it abstains. Only the first of these verdicts blames anyone:

| Verdict | When |
|-|-|
| `:outliers(versions)` | One camp has more votes than any other, and has two unrelated versions in it. The versions outside it are blamed. |
| `:tie` | No camp has more votes than each of the others. |
| `:unconfirmed` | The leading camp is all one family, as when legacy, port and rewrite all differ. |
| `:overlap` | A version is in two camps, as when a tolerance matches 1.0 to 1.1 and 1.1 to 1.2, but not 1.0 to 1.2. |

**A vote isn't an answer key.** Versions that share a bug will agree, or outvote the one that's right. It has [other limits](#where-a-report-can-mislead) too.

## Accepting a difference
A `Waiver` has a `reason`, the `camps` that you accept, and a named function, `covers`, that sees the `input` and the `answers`. It matches an input if the versions split as its camps say and `covers` returns true. It may [leave some versions out](#leaving-versions-out-of-a-waiver). A waiver is refused before anything runs if it names an unknown version, or keeps no two of those that it names apart.

Make `covers` check the answers on both sides, since it waives whatever it covers. Don't get the answer to expect by running a version on the same input, which would repeat its bug.

The report's `waivers` says how many inputs each one matched, and `unused_waivers()` lists those that matched none. Give each waiver a reason of its own, since that list and the printed report name them by nothing else.

## Taking inputs one at a time
If the inputs don't fit in memory, make a `Poll.new(panel, waivers)`, call `add(input, run, same, size)` for each, and then call `report()`. `add` returns `:agreed`, `:waived` or `:disputed`. A poll keeps one example for each group, and the position of each input that wasn't agreed. If `run` fails, so does `add`, and you can try that input again or [skip it](#skipping-an-input-that-fails).

## Cutting disputed inputs down
A group's example is one of your own inputs, so it may be long, and it may show only one of the group's bugs. Given a report, `cut` looks for simpler inputs with the same dispute, which it calls *findings*. It leaves the waived groups alone. This program, demo/escapers.stet, finds two bugs in one group.

```stet file=demo/escapers.stet
// Cuts the disputes among three text escapers down to the two bugs that cause them.

import team/vote { Panel }

type Version = legacy | port | rewrite

fn escape(version: Version, line: Text) -> Text {
  match version {
    :legacy | :rewrite => line.replace("&", "&amp;").replace("]]>", "]]&gt;")
    :port => line.replace("&", "&amp")
  }
}

fn main() {
  lines: List<Text> = ["a[b[0]]> 1", "plain", "rock & roll", "R&D", "this & that"]
  report = vote.compare(Panel.new(Version.all), lines, escape, (a, b) => a == b, line => line.size)
  findings = vote.cut(
    report,
    run: escape,
    same: (a, b) => a == b,
    size: line => line.size,
    propose: vote.text_removals,
    fetch: position => lines[position],
    inputs_per_group: 3,
    tries_per_input: 1000,
  )

  Console.print("{findings}")
}
```
```text
1 disputed group: 2 findings

Disputed on 4 inputs: the likely outlier is port
  finding: "&" (positions 2, 3)
    2 votes: legacy = "&amp;", rewrite = "&amp;"
    1 vote: port = "&amp"
  finding: "]]>" (position 0)
    2 votes: legacy = "]]&gt;", rewrite = "]]&gt;"
    1 vote: port = "]]>"
  not taken: 1 input
```

`cut` takes the comparison's `run`, `same`, `size` and any `waivers`, and four arguments of its own:
- `propose` gives an iterator over simpler inputs, in the order to try them. Use `vote.text_removals` or `vote.list_removals`, or list a few of your own, as in `n => vote.in_order([n / 2, n - 1])`.
- `fetch` gives the input that was at a position. A group's example isn't fetched, since the report has it.
- `inputs_per_group` is how many inputs to take from each group, and has to be at least one. The example is taken first, and then the others by position.
- `tries_per_input` is how many proposals may be run for each of those, and can't be negative.

The result has `groups`, and prints as above or by `text_by`. Each group has its `camps`, `votes`, `verdict` and `findings`, the positions that were `not_reproduced`, and the number `not_taken`. A finding has its `input`, `size` and `answers`, the `positions` that led to it, and `is_finished`. Findings with the most positions come first, and then those with the lowest.

**A finding is a clue.** One bug may give several findings, and a cut can slip to another bug with the same split. [How a cut works](#how-a-cut-works) has the details.

## What's proved and what's tested
These are proved for any number of versions, relatives, camps, waivers and inputs, for calls that return:
- **Families.** All the versions in a `related` list end up in one family, and no versions share one unless the lists link them. A camp of relatives has at most one vote, and no family votes for two separate camps.
- **Agreement.** An input is agreed exactly when every two of its answers match.
- **Counts.** Each input is counted once, as agreed, waived or disputed, and a poll's `add` says which. If `run` fails, the poll is unchanged. A report's groups list each input that wasn't agreed exactly once, and no other.
- **Refusals.** A panel is refused exactly when it has fewer than two versions, has one twice or lists an unknown relative. A comparison fails exactly when `run` does or a waiver is refused. `compare` and `cut` refuse exactly the waivers and limits that this page says.
- **Findings.** A finding has its input's real size and answers, and is no larger than any input that led to it. Its answers split exactly as its group's do, and none of the waivers given to `cut` matches it. If a waiver looks at the position, that holds for at least one of the finding's positions.
- **Cutting loses no input** of a report that a comparison or a poll made. It takes as many of a group's inputs as it may, including the example. It lists each of those once, in a finding or as not reproduced, and counts the rest as not taken. It keeps each group's camps, votes and verdict, and can't change the report.

These three are proved for each call of a `Poll`:
- **Groups.** A difference goes in the waived or disputed group for its split, and replaces the group's example only if it's smaller. An example has its input's position, size and answers. Two versions share one of the group's camps exactly when they match.
- **Verdicts.** Each group's votes and verdict follow the rules under "Reading the report". Nobody is blamed unless a camp without them has more votes than each of the others, so a tie blames nobody. The verdict is `:overlap` exactly when two versions that differ both match a third.
- **Waivers.** A waiver matches exactly when this page says, whichever versions it leaves out. So it never matches when two versions in one of its camps differ. When it does match, any two versions on the panel that differ match two that it keeps apart. A difference is waived exactly when some waiver matches it, and counts as one use of each that does. Every waiver is reported, and the unused ones are those with no uses.

**For `compare`, those three are mostly just tested.** It's a loop around a poll, but it isn't proved to return that poll's report, so which differences it waives, its camps and its votes rest on tests. It is proved that its ties blame nobody, that each example has the input at its position and that input's size, that it lists every waiver, and that it waives no more inputs than its waivers have uses.

The proofs also stop here:
- **If `run` or `fetch` has effects,** such as reading a file or using the network, what these rules say about its results isn't proved.
- **That a cut gets anywhere is only tested.** The proofs would allow one that left every input whole, or called it not reproduced. Tests cover the order of proposals, the limit on tries, that only a waiver that matches holds a cut back, which inputs are taken and reproduced, which cuts make one finding, whether it's finished, and the ready-made proposals.
- The proofs are for the types and functions that this project uses. Those in proved.stet stand for any answers, failures, sizes and matches, with Ints for versions and answers.
- If you have `cut`'s rules proved again for your own program, the prover may not finish when two different `covers` functions serve one type of waiver. One function with different arguments, as in `is_due_to(_, "\t")`, is fine.
- Indexes and counts are checked at run time where they aren't proved.

These are only tested too: the order of groups, camps, outliers and findings, that each version runs once on each input, that a refusal comes before anything runs, which mistake it names, the memory that cutting needs, the printed text, and this page's samples.

The tests compare whole reports and each input's status with a plain model, on panels of up to 33 versions, with waivers that leave versions out, and with a `same` that isn't transitive, symmetric or reflexive. They do the same for findings and the runs that led to them, on up to 9 versions. Others try about 70 versions, 300 waivers and a million inputs, and cut 100,000 characters or items.

## Finer points

### Where a report can mislead
- **Divided families can get the majority blamed.** A winner needs the most votes, and not the most versions. Take three families of two and a seventh version. A camp with one member of each family has no votes, and its three unrelated versions are blamed if the seventh sides with one of the other three.
- **Near misses let a wild answer off.** With a tolerance of 1, the answers 10, 11, 12 and 5000 give `:overlap`, although 5000 matches no other.
- **Answers that differ may print alike.** Both float zeros print as 0, and a no-break or zero-width space prints as it is. Use `text_by` to tell them apart.

### Leaving versions out of a waiver
A waiver need only name the versions that it's about. Those have to split among themselves exactly as its camps say, and each version that it leaves out has to *side with* one that it names. One version sides with another if the two match, and every other version on the panel matches both of them or neither.

So a waiver doesn't match when a version that it leaves out gives a third answer, when two of those agree only with each other, or when, under a tolerance, one matches just part of a camp or bridges two.

Waived inputs are still grouped by how the whole panel split, so one waiver may account for several groups. In demo/newcomer.stet, the waiver for tabs leaves out a fourth word counter, which takes one side on short lines and the other on long ones.

### Putting failures and panics to the vote
To compare how the versions refuse an input or crash, return that as an answer, in an optional or a variant. Only do that for a version's own failures. A cancel, a deadline or a lost connection hits every version alike, so as an answer it would pass for agreement. For a panic, `run` can be `(version, line) => unless_it_panics(() => count_words(version, line))`:

```stet file=demo/panics.stet
// Turns a version's panic into the answer none, so that it can be put to the vote.

import tasks

pub fn unless_it_panics<O: Copy + Owned>(work: concurrent fn() -> O) -> O? {
  outcome = tasks.isolated(() => some(work())) catch tasks.StopReport { reason: :panic, .. } {
    none
  }

  // A cancel or a deadline can make every version panic alike, which would pass for agreement.
  if tasks.is_canceled() { fail NoAnswer {} }
  outcome
}
```

An input on which every version panics is then agreed, unless your `same` says that `none` matches nothing. To print optional answers, use `text_by`.

### Skipping an input that fails
**An input that fails takes no position** in a poll. So once you've skipped one, positions no longer match your own numbering, and `lines[position]` is the wrong line. Note where each input came from once `add` has succeeded:

```stet file=demo/skipping.stet
  var poll = Poll<Version, Text, Text>.new(Panel.new(Version.all))

  // A line that fails takes no position, so this has the index of the line at each position.
  var indexes = List<Int>()
  for index, line in lines {
    _ = poll.add(line, escape, (a, b) => a == b, one => one.size) catch Unreadable(_) {
      Console.print("skipped line {index}: {line}")
      continue
    }

    indexes.push(index)
  }
```
Then give `cut` the argument `fetch: position => lines[indexes[position]]`. demo/skipping.stet is the whole program.

### How a cut works
An input *shows the dispute* if its answers split exactly as the group's do, and no waiver matches it, by the same rule as in a comparison. A waiver sees a proposal's own size and answers, and the position of the input that it came from.

Each input that's taken is first run again, which isn't a try. If it no longer shows the dispute, it's *not reproduced*. Otherwise each proposal that's strictly smaller is a try, and the cut starts again from the first that shows the dispute. It's *finished* when no proposal is left, and *stopped at the limit* if it needs another try and has none.

Cuts that end at equal inputs make one finding, so inputs need `==` for this step, and for no other. A finding is finished if any of its cuts is, and otherwise it's marked when it's printed.

`text_removals` and `list_removals` remove one stretch at a time, longer ones first, down to each single character or item. They build each proposal only when it's needed. A character is a Unicode code point, so they never split one, but may part a combining accent from its letter.

`cut` refuses the waivers unless they have the report's reasons, in the same order. It also refuses one that a comparison would, though it only notices an unknown version if there's a dispute to cut. Beyond that, it knows waivers by their reasons alone. If one has the same reason but other camps or another `covers`, it goes by the one that you give it.

Cutting isn't a use of any waiver. If `run`, `fetch` or your iterator fails, so does `cut`, and you still have the report.

### What cutting costs
Cutting works on one input at a time, and keeps only the findings and their positions. So 1,000 inputs of 1 MB that all end at the same 900 KB text take under 20 MB.

**The limit on tries doesn't bound the time** that's spent on proposals that aren't smaller, since those are still built and measured. So with the ready-made proposals, have `size` measure length.

**Many findings in one group can be slow to gather,** because each cut is compared with each of its group's findings so far. The time grows with the square of their number, times what one `==` costs, and that's most for long inputs that only differ near the end. A lower `inputs_per_group` bounds it. These were measured in an optimized build:

| Findings in one group | Each is a list of | Time |
|-|-|-|
| 5,000 | 10,000 numbers, differing in the first | under 1 s |
| 1,000 | 10,000 numbers, differing only in the last | 5 s |
| 5,000 | 10,000 numbers, differing only in the last | over 2 minutes |
| 100,000 | one number | 30 s |

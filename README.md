# vote
A Stet package for when you have several versions of a routine and no answer key. It runs them all on the same inputs, splits each input's answers into camps, names the likely outlier, and groups the inputs that split the same way. Waivers keep the differences that you've accepted apart from new ones, and long inputs can be cut down to what causes their dispute.

Add it to a program with `stet add PATH_TO_THIS_FOLDER team/vote`.

```stet file=demo/main.stet
// Puts three word counters to a vote: an old routine, a port of it, and a rewrite.

import team/vote { Example, Panel, Report, Waiver }

type Version = legacy | port | rewrite

fn count_words(version: Version, line: Text) -> Int {
  match version {
    :legacy => line.split(' ').filter(word => not word.is_empty()).size
    :port => if line.is_empty() { 0 } else { line.count(" ") + 1 }
    :rewrite => line.words().count()
  }
}

// The count that legacy and the rewrite both give, if they do.
fn agreed_count(line: Text) -> Int? {
  count = count_words(:legacy, line)
  if count_words(:rewrite, line) == count { count } else { none }
}

// Covers a line if legacy took this separator for a letter, and the rewrite took it for a space. To
// check just one side, or only that the line has one, would hide any other bug on that line.
fn is_due_to(example: Example<Version, Text, Int>, separator: Str) -> Bool {
  example.answers[:legacy] == agreed_count(example.input.replace(separator, "x"))
    and example.answers[:rewrite] == agreed_count(example.input.replace(separator, " "))
}

fn waivers() -> List<Waiver<Version, Text, Int>> {
  [
    Waiver {
      reason: "tabs now separate words",
      camps: [[:legacy, :port], [:rewrite]],
      covers: is_due_to(_, "\t"),
    },
    Waiver {
      reason: "so do hyphens",
      camps: [[:legacy, :port], [:rewrite]],
      covers: is_due_to(_, "-"),
    },
  ]
}

fn compare_counters(lines: [Text]) -> Report<Version, Text, Int> {
  vote.compare(
    Panel.new(Version.all, related: [[:legacy, :port]]),
    lines,
    run: count_words,
    same: (a, b) => a == b,
    size: line => line.size,
    waivers: waivers(),
  )
}

fn main() -> u8 {
  lines: List<Text> = [
    "", "one two", "one  two three", "a  b", "name\tage", "well-known", "up\ndown",
  ]
  report = compare_counters(lines)
  Console.print("{report}")
  if report.disputed == 0 and report.unused_waivers().is_empty() { 0 } else { 1 }
}
```
```text
7 inputs: 3 agreed, 1 waived, 3 disputed

Disputed on 2 inputs: the likely outlier is port
  smallest: "a  b" (position 3)
  1 vote: legacy = 2, rewrite = 2
  0 votes: port = 3

Disputed on 1 input: it's a tie, so nobody is blamed
  smallest: "up\ndown" (position 6)
  1 vote: legacy = 1, port = 1
  1 vote: rewrite = 2

Waived on 1 input
  smallest: "name\x09age" (position 4)
  1 vote: legacy = 1, port = 1
  1 vote: rewrite = 2

Waiver used on 1 input: tabs now separate words
Unused waiver: so do hyphens
```

## What you supply
| Argument | What it is |
|-|-|
| `panel` | Two or more versions, as cases of a variant, names or numbers. Each list in `related` shares ancestry, and lists with a version in common make one family. |
| `run` | Gives one version's answer for one input. It may use files or the network. If it fails, so does the comparison. |
| `same` | Says whether two answers are equivalent. It has to hold both ways round for them to agree. |
| `size` | Measures an input. A group's example is its smallest, or the first of those. |
| `waivers` | Each has a `reason`, the `camps` that you accept, and a named function, `covers`, that sees the `input` and the `answers`. Make it check the answers on both sides, since it waives whatever it covers. Don't get the answer to expect by running a version on the same input, which would repeat its bug. A waiver is refused before anything runs if it names an unknown version, or keeps no two of those that it names apart. Give each waiver a reason of its own, since `unused_waivers()` and the printed report name them by nothing else. |

To put refusals or crashes to the vote, return them as answers, in an optional or a variant. Only do that for a version's own failures. A cancel, a deadline or a lost connection hits every version alike, so as an answer it would pass for agreement. For a panic, `run` can be `(version, line) => unless_it_panics(() => count_words(version, line))`:

```stet file=demo/panics.stet
// Turns a version's panic into the answer none, so that it can be put to the vote.

import tasks

pub fn unless_it_panics<O: Copy + Owned>(work: concurrent fn() -> O) -> O? {
  outcome = tasks.isolated(() => some(work())) catch tasks.StopReport { reason: :panic, .. } {
    none
  }

  // A cancel or a deadline can make every version panic alike, which would pass for agreement.
  if tasks.is_canceled() { fail NoAnswer {} }
  outcome
}
```
An input on which every version panics is then agreed, unless your `same` says that `none` matches nothing. To print optional answers, use `text_by`.

If the inputs don't fit in memory, make a `Poll.new(panel, waivers)`, call `add(input, run, same, size)` for each, and then `report()`. `add` returns `:agreed`, `:waived` or `:disputed`. A poll keeps one example for each group, and the position of each input that wasn't agreed.

**An input that fails takes no position.** If `run` fails, so does `add`, and you can try that input again or skip it. Once you've skipped one, positions no longer match your own numbering, and `lines[position]` is the wrong line. [Skipping an input that fails](#skipping-an-input-that-fails) shows how to fetch the right one.

## Leaving versions out of a waiver
A waiver need only name the versions that it's about. It matches an input when those split among themselves exactly as its camps say, each version that it leaves out *sides with* one that it names, and `covers` returns true. One version sides with another if the two match, and every other version on the panel matches both of them or neither. This waiver, from demo/newcomer.stet, leaves out a fourth version, `fast`:

```stet file=demo/newcomer.stet
// Adds a fourth word counter, which takes either side of a difference that's already accepted.

import team/vote { Example, Panel, Waiver }

type Version = legacy | port | rewrite | fast

fn count_words(version: Version, line: Text) -> Int {
  if version == :rewrite or (version == :fast and line.size >= 8) { return line.words().count() }
  line.split(' ').filter(word => not word.is_empty()).size
}

// The count that legacy and the rewrite both give, if they do.
fn agreed_count(line: Text) -> Int? {
  count = count_words(:legacy, line)
  if count_words(:rewrite, line) == count { count } else { none }
}

// Covers a line if legacy took this separator for a letter, and the rewrite took it for a space. To
// check just one side, or only that the line has one, would hide any other bug on that line.
fn is_due_to(example: Example<Version, Text, Int>, separator: Str) -> Bool {
  example.answers[:legacy] == agreed_count(example.input.replace(separator, "x"))
    and example.answers[:rewrite] == agreed_count(example.input.replace(separator, " "))
}

// The camps see to it that port matches legacy, and that fast takes one side or the other.
fn tabs() -> Waiver<Version, Text, Int> {
  Waiver {
    reason: "tabs now separate words",
    camps: [[:legacy, :port], [:rewrite]],
    covers: is_due_to(_, "\t"),
  }
}

fn main() {
  lines: List<Text> = ["one two", "a\tb", "name\tage"]
  panel = Panel.new(Version.all)
  report = vote.compare(panel, lines, count_words, (a, b) => a == b, line => line.size, [tabs()])
  Console.print("{report}")
}
```
```text
3 inputs: 1 agreed, 2 waived, 0 disputed

Waived on 1 input
  smallest: "a\x09b" (position 1)
  3 votes: legacy = 1, port = 1, fast = 1
  1 vote: rewrite = 2

Waived on 1 input
  smallest: "name\x09age" (position 2)
  2 votes: legacy = 1, port = 1
  2 votes: rewrite = 2, fast = 2

Waiver used on 2 inputs: tabs now separate words
```
Waived inputs are still grouped by how the whole panel split, so one waiver may account for several groups. A waiver doesn't match when a version that it leaves out gives a third answer, when two of those agree only with each other, or when, under a tolerance, one matches just part of a camp or bridges two. Such an input is no use of that waiver, and is disputed unless another matches it.

## What you get
A `Report` has the counts `total`, `agreed`, `waived` and `disputed`, the groups in `disputes` and `accepted`, each waiver's count in `waivers`, and `unused_waivers()`. It prints as above, or by `text_by(show_input, show_answer)` if your values can't be printed. A group has its `camps`, their `votes`, the `positions` of its inputs, its `smallest` example and a `verdict`.

Each family has one vote, which goes to the camp that has more than half of its members. If no camp does, it abstains.

| Verdict | When |
|-|-|
| `:outliers(versions)` | One camp has more votes than any other, and has two unrelated versions in it. The versions outside it are blamed. |
| `:tie` | No camp has more votes than each of the others. |
| `:unconfirmed` | The leading camp is all one family, as when legacy, port and rewrite all differ. |
| `:overlap` | A version is in two camps, as when a tolerance matches 1.0 to 1.1 and 1.1 to 1.2, but not 1.0 to 1.2. |

A vote isn't an answer key. Versions that share a bug will agree, or outvote the one that's right. There are three other limits:
- **Divided families can get the majority blamed.** A winner needs the most votes, and not the most versions. Take three families of two and a seventh version. A camp with one member of each family has no votes, and its three unrelated versions are blamed if the seventh sides with one of the other three.
- **Near misses let a wild answer off.** With a tolerance of 1, the answers 10, 11, 12 and 5000 give `:overlap`, which blames nobody, although 5000 matches no other.
- **Answers that differ may print alike.** Both float zeros print as 0, and a no-break or zero-width space prints as it is. Use `text_by` to tell them apart.

## Cutting disputed inputs down
A group's example is one of your own inputs, so it may be long, and it may show only one of the group's bugs. After `compare` or a poll's `report()`, `cut` looks for simpler inputs with the same dispute. This is from demo/escapers.stet:

```stet file=demo/escapers.stet
// Cuts the disputes among three text escapers down to the two bugs that cause them.

import team/vote { Panel }

type Version = legacy | port | rewrite

fn escape(version: Version, line: Text) -> Text {
  match version {
    :legacy | :rewrite => line.replace("&", "&amp;").replace("]]>", "]]&gt;")
    :port => line.replace("&", "&amp")
  }
}

fn main() {
  lines: List<Text> = ["a[b[0]]> 1", "plain", "rock & roll", "R&D", "this & that"]
  report = vote.compare(Panel.new(Version.all), lines, escape, (a, b) => a == b, line => line.size)
  findings = vote.cut(
    report,
    run: escape,
    same: (a, b) => a == b,
    size: line => line.size,
    propose: vote.text_removals,
    fetch: position => lines[position],
    inputs_per_group: 3,
    tries_per_input: 1000,
  )

  Console.print("{findings}")
}
```
```text
1 disputed group: 2 findings

Disputed on 4 inputs: the likely outlier is port
  finding: "&" (positions 2, 3)
    2 votes: legacy = "&amp;", rewrite = "&amp;"
    1 vote: port = "&amp"
  finding: "]]>" (position 0)
    2 votes: legacy = "]]&gt;", rewrite = "]]&gt;"
    1 vote: port = "]]>"
  not taken: 1 input
```
**A finding is a clue.** One bug may give several findings, and a cut can slip to another bug with the same split.

| Argument | What it is |
|-|-|
| `run`, `same`, `size` | The same as in the comparison. |
| `propose` | Gives an iterator over simpler inputs, in the order to try them. `vote.text_removals` and `vote.list_removals` remove one stretch at a time, longer ones first, down to each single character or item. A character is a Unicode code point. They never split one, but may part a combining accent from its letter. They build each proposal only when it's needed. For a few of your own, write `n => vote.in_order([n / 2, n - 1])`. |
| `fetch` | Gives the input that was at a position. In a poll, positions only count the inputs that didn't fail. A group's example is cut from the report's own copy, and isn't fetched. |
| `inputs_per_group` | How many inputs to take from each disputed group: its example, and then the others by position. Fewer than one is refused. Waived groups aren't cut. |
| `tries_per_input` | How many proposals may be run for each of them. Fewer than zero is refused. This doesn't bound the time spent on proposals that aren't smaller, which are built and measured but aren't tries. So with the ready-made proposals, have `size` measure length. |
| `waivers` | The comparison's, if it had any. They're refused unless they have the report's reasons, in the same order. So is one that keeps no two versions apart or, if there's a dispute to cut, names an unknown version. Cutting knows waivers by their reasons alone, so it won't notice one that has the same reason but other camps or another `covers`, and goes by the one that you give it. |

An input *shows the dispute* if its answers split exactly as the group's do, and no waiver matches it, by the same rule as in a comparison. A waiver sees a proposal's own size and answers, and the position of the input that it came from.

Each input that's taken is first run again, which isn't a try. If it no longer shows the dispute, it's *not reproduced*. Otherwise each proposal that's strictly smaller is a try, and the cut starts again from the first that shows the dispute. It's *finished* when no proposal is left, and *stopped at the limit* if it needs another try and has none.

The result has `groups`, each with its `camps`, `votes`, `verdict`, `findings`, the positions that were `not_reproduced` and the number `not_taken`. Cuts that end at equal inputs make one finding, so inputs need `==` for this step, and for no other. A finding has the `input`, its `size`, the `answers`, the `positions` that led to it, and `is_finished` if any of those cuts finished. Those with the most positions come first, and then those with the lowest. The result prints as above, or by `text_by`, and marks a finding that stopped at the limit.

Cutting changes nothing in the report, and isn't a use of any waiver. If `run`, `fetch` or your iterator fails, so does `cut`, and you still have the report.

Cutting works on one input at a time, and keeps only the findings and their positions. So 1,000 inputs of 1 MB that all end at the same 900 KB text take under 20 MB.

**Many findings in one group can be slow to gather.** Inputs only need `==`, so each cut is compared with each of its group's findings so far. The time grows with the square of their number, times what one `==` costs, and that's most for long inputs that only differ near the end. A lower `inputs_per_group` bounds it. These were measured in an optimized build:

| Findings in one group | Each is a list of | Time |
|-|-|-|
| 5,000 | 10,000 numbers, differing in the first | under 1 s |
| 1,000 | 10,000 numbers, differing only in the last | 5 s |
| 5,000 | 10,000 numbers, differing only in the last | over 2 minutes |
| 100,000 | one number | 30 s |

## Skipping an input that fails
Note where each input came from once `add` has succeeded, and fetch through those notes. This is demo/skipping.stet:

```stet file=demo/skipping.stet
// Gives lines to the escapers one at a time, skips one that can't be run, and cuts the disputes.

import team/vote { Findings, Panel, Poll, Report }

type Version = legacy | port | rewrite
data Unreadable {}

fn escape(version: Version, line: Text) -> Text {
  if version == :port and line == "BAD" { fail Unreadable {} }
  match version {
    :legacy | :rewrite => line.replace("&", "&amp;").replace("]]>", "]]&gt;")
    :port => line.replace("&", "&amp")
  }
}

fn poll_and_cut(
  lines: [Text],
  inputs_per_group: Int = 10,
) -> (Report<Version, Text, Text>, Findings<Version, Text, Text>) {
  var poll = Poll<Version, Text, Text>.new(Panel.new(Version.all))

  // A line that fails takes no position, so this has the index of the line at each position.
  var indexes = List<Int>()
  for index, line in lines {
    _ = poll.add(line, escape, (a, b) => a == b, one => one.size) catch Unreadable(_) {
      Console.print("skipped line {index}: {line}")
      continue
    }

    indexes.push(index)
  }

  report = poll.report()
  findings = vote.cut(
    report,
    run: escape,
    same: (a, b) => a == b,
    size: line => line.size,
    propose: vote.text_removals,
    fetch: position => lines[indexes[position]],
    inputs_per_group: inputs_per_group,
    tries_per_input: 1000,
  )

  (report, findings)
}

fn main() {
  (report, findings) = poll_and_cut(["R&D", "BAD", "plain", "a[b[0]]> 1", "x & y"])
  Console.print("{report}\n\n{findings}")
}
```
```text
skipped line 1: BAD
4 inputs: 1 agreed, 0 waived, 3 disputed

Disputed on 3 inputs: the likely outlier is port
  smallest: "R&D" (position 0)
  2 votes: legacy = "R&amp;D", rewrite = "R&amp;D"
  1 vote: port = "R&ampD"

1 disputed group: 2 findings

Disputed on 3 inputs: the likely outlier is port
  finding: "&" (positions 0, 3)
    2 votes: legacy = "&amp;", rewrite = "&amp;"
    1 vote: port = "&amp"
  finding: "]]>" (position 2)
    2 votes: legacy = "]]&gt;", rewrite = "]]&gt;"
    1 vote: port = "]]>"
```

## What's proved and what's tested
These are proved for any number of versions, relatives, camps, waivers and inputs, for calls that return:
- **Families.** All the versions in a `related` list end up in one family, and no versions share one unless the lists link them. A camp of relatives has at most one vote, and no family votes for two separate camps.
- **Agreement.** An input is agreed exactly when every two of its answers match both ways round.
- **Counts.** Each input is counted once, as agreed, waived or disputed, and a poll's `add` says which. If `run` fails, the poll is unchanged. A report's groups list each input that wasn't agreed exactly once, and no other.
- **Refusals.** A panel is refused exactly when it has fewer than two versions, has one twice or lists an unknown relative. A comparison fails exactly when `run` does, or a waiver names an unknown version or keeps no two of those that it names apart. `cut` refuses exactly the limits and waivers that this page says.
- **Findings.** A finding has its input's real size and answers, and is no larger than any input that led to it. Its answers split exactly as its group's do, and none of the waivers given to `cut` matches it. If a waiver looks at the position, that holds for at least one of the finding's positions.
- **Cutting loses no input.** It takes as many of a group's inputs as it may, including the example. It lists each of those once, in a finding or as not reproduced, and counts the rest as not taken. It keeps each group's camps, votes and verdict, and can't change the report.

These three are proved for each call of a `Poll`:
- **Groups.** A difference goes in the waived or disputed group for its split, and replaces the group's example only if it's smaller. An example has its input's position, size and answers. Two versions share one of the group's camps exactly when their answers match both ways round.
- **Verdicts.** Each group's votes and verdict follow the rules under "What you get". Nobody is blamed unless a camp without them has more votes than each of the others, so a tie blames nobody. The verdict is `:overlap` exactly when two versions that differ both match a third.
- **Waivers.** Every waiver is kept and reported. A waiver matches exactly when the versions that it names split among themselves as its camps say, each of the others sides with one of them, and `covers` returns true. So one that names every version matches only that split, and none matches when two versions in one of its camps differ. When a waiver matches, any two versions on the panel that differ match two that it keeps apart. A difference is waived exactly when some waiver matches it, and counts as one use of each that does. The unused waivers are those with no uses.

**For `compare`, those three are mostly just tested.** It's a loop around a poll, but it isn't proved to return that poll's report, so which differences it waives, its camps and its votes rest on tests. It is proved that its ties blame nobody, that each example has the input at its position and that input's size, that it lists every waiver, and that it waives no more inputs than its waivers have uses.

Here is where else the proofs stop:
- **If `run` or `fetch` has effects,** such as reading a file or using the network, what these rules say about its results isn't proved.
- **That a cut gets anywhere is only tested.** The proofs would allow one that left every input whole, or called it not reproduced. Tests cover the order of proposals, the limit on tries, that only a waiver that matches holds a cut back, which inputs are taken and reproduced, which cuts make one finding, whether it's finished, and the ready-made proposals.
- The proofs are for the types and functions that this project uses. Those in proved.stet stand for any answers, failures, sizes and matches, with Ints for versions and answers.
- If you have `cut`'s rules proved again for your own program, the prover may not finish when two different `covers` functions serve one type of waiver. One function with different arguments, as in `is_due_to(_, "\t")`, is fine.
- Indexes and counts are checked at run time where they aren't proved.

These are only tested too: the order of groups, camps, outliers and findings, that each version runs once on each input, that a refusal comes before anything runs, which mistake it names, the memory that cutting needs, the printed text, and this page's `is_due_to`, `unless_it_panics` and `poll_and_cut`.

The tests compare whole reports and each input's status with a plain model, on panels of up to 33 versions, with waivers that leave versions out, and with a `same` that isn't transitive, symmetric or reflexive. They do the same for findings and the runs that led to them, on up to 9 versions. Others try about 70 versions, 300 waivers and a million inputs, and cut 100,000 characters or items.

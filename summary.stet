// Writes a report, or what cutting found, for people to read.

import ./ballot { Verdict }
import ./findings { Findings }
import ./report { Group, Report }

pub fn write<V: Key + Shown + Copy + Owned, I: Copy + Owned, O: Copy + Owned>(
  report: Report<V, I, O>,
  show_input: pure fn(I) -> Text,
  show_answer: pure fn(O) -> Text,
) -> Text {
  counts = [
    (report.agreed, "agreed"),
    (report.waived, "waived"),
    (report.disputed, "disputed"),
  ].map(((count, status)) => "{count.with_commas()} {status}")

  var lines: List<Text> = ["{inputs(report.total)}: {counts.join(", ")}"]

  for group in report.disputes {
    lines.push(dispute_heading(group.positions.size, group.verdict))
    lines.append(example_lines(group, show_input, show_answer))
  }

  for group in report.accepted {
    lines.push("\nWaived on {inputs(group.positions.size)}")
    lines.append(example_lines(group, show_input, show_answer))
  }

  if not report.waivers.is_empty() { lines.push("") }
  for waiver in report.waivers {
    heading = if waiver.match_count == 0 {
      "Unused waiver"
    } else {
      "Waiver used on {inputs(waiver.match_count)}"
    }

    lines.push("{heading}: {waiver.reason}")
  }

  lines.join("\n")
}

// The smallest input, and then a line for each camp.
fn example_lines<V: Key + Shown + Copy + Owned, I: Copy + Owned, O: Copy + Owned>(
  group: Group<V, I, O>,
  show_input: pure fn(I) -> Text,
  show_answer: pure fn(O) -> Text,
) -> List<Text> {
  example = group.smallest
  var lines: List<Text> = ["  smallest: {show_input(example.input)} (position {example.position})"]
  for line in camp_lines(group.camps, group.votes, example.answers, show_answer) {
    lines.push("  {line}")
  }

  lines
}

pub fn write_findings<V: Key + Shown + Copy + Owned, I: Copy + Owned, O: Copy + Owned>(
  findings: Findings<V, I, O>,
  show_input: pure fn(I) -> Text,
  show_answer: pure fn(O) -> Text,
) -> Text {
  total = findings.groups.sum(group => group.findings.size)
  var lines: List<Text> = [
    "{findings.groups.size.with_noun("disputed group")}: {total.with_noun("finding")}",
  ]

  for group in findings.groups {
    count = group.findings.sum(finding => finding.positions.size)
      + group.not_reproduced.size
      + group.not_taken
    lines.push(dispute_heading(count, group.verdict))
    for finding in group.findings {
      mark = if finding.is_finished { "" } else { ", stopped at the limit" }
      lines.push("  finding: {show_input(finding.input)} ({positions(finding.positions)}){mark}")
      for line in camp_lines(group.camps, group.votes, finding.answers, show_answer) {
        lines.push("    {line}")
      }
    }

    if not group.not_reproduced.is_empty() {
      lines.push("  not reproduced: {positions(group.not_reproduced)}")
    }

    if group.not_taken > 0 { lines.push("  not taken: {inputs(group.not_taken)}") }
  }

  lines.join("\n")
}

// Every member's answer is shown, since equivalent answers needn't look alike.
fn camp_lines<V: Key + Shown + Copy + Owned, O: Copy + Owned>(
  camps: [List<V>],
  votes: [Int],
  answers: Map<V, O>,
  show_answer: pure fn(O) -> Text,
) -> List<Text> {
  List.filled_by(camps.size, at => {
    label = votes.get(at)?.with_noun("vote", "votes") else "camp"
    members = camps[at].map(version => "{version} = {show_answer(answers[version])}")
    "{label}: {members.join(", ")}"
  })
}

fn dispute_heading<V: Shown>(count: Int, verdict: Verdict<V>) -> Text {
  "\nDisputed on {inputs(count)}: {explain(verdict)}"
}

fn explain<V: Shown>(verdict: Verdict<V>) -> Text {
  match verdict {
    :outliers(blamed) => {
      names = blamed.map(version => "{version}").join(", ")
      if blamed.size == 1 {
        "the likely outlier is {names}"
      } else {
        "the likely outliers are {names}"
      }
    }
    :tie => "it's a tie, so nobody is blamed"
    :unconfirmed => "only one family backs the leading answer, so nobody is blamed"
    :overlap => "the camps overlap, so nobody is blamed"
  }
}

fn inputs(count: Int) -> Text { count.with_noun("input", "inputs") }

fn positions(all: [Int]) -> Text {
  noun = if all.size == 1 { "position" } else { "positions" }
  "{noun} {all.map(position => "{position}").join(", ")}"
}

// Prints a value as a list prints its items. That quotes and escapes text, so that an empty input
// or a tab can be seen.
pub fn literal<T: Shown + Copy>(value: T) -> Text {
  in_brackets = "{[value]}"
  in_brackets[1..in_brackets.size - 1]
}

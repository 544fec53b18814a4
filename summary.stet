// Writes a report for people to read.

import ./ballot { Verdict }
import ./report { Group, Report }

pub fn write<V: Key + Shown + Copy + Owned, I: Copy + Owned, O: Copy + Owned>(
  report: Report<V, I, O>,
  show_input: pure fn(I) -> Text,
  show_answer: pure fn(O) -> Text,
) -> Text {
  counts = [
    (report.agreed, "agreed"),
    (report.waived, "waived"),
    (report.disputed, "disputed"),
  ].map(((count, status)) => "{count.with_commas()} {status}")

  var lines: List<Text> = ["{inputs(report.total)}: {counts.join(", ")}"]

  for group in report.disputes {
    lines.push("\nDisputed on {inputs(group.positions.size)}: {explain(group.verdict)}")
    lines.append(example_lines(group, show_input, show_answer))
  }

  for group in report.accepted {
    lines.push("\nWaived on {inputs(group.positions.size)}")
    lines.append(example_lines(group, show_input, show_answer))
  }

  if not report.waivers.is_empty() { lines.push("") }
  for waiver in report.waivers {
    heading = if waiver.match_count == 0 {
      "Unused waiver"
    } else {
      "Waiver used on {inputs(waiver.match_count)}"
    }

    lines.push("{heading}: {waiver.reason}")
  }

  lines.join("\n")
}

// The smallest input, and then a line for each camp. Every member's answer is shown, since
// equivalent answers needn't look alike.
fn example_lines<V: Key + Shown + Copy + Owned, I: Copy + Owned, O: Copy + Owned>(
  group: Group<V, I, O>,
  show_input: pure fn(I) -> Text,
  show_answer: pure fn(O) -> Text,
) -> List<Text> {
  example = group.smallest
  var lines: List<Text> = ["  smallest: {show_input(example.input)} (position {example.position})"]
  for at, camp in group.camps {
    label = group.votes.get(at)?.with_noun("vote", "votes") else "camp"
    answers = camp.map(version => "{version} = {show_answer(example.answers[version])}")
    lines.push("  {label}: {answers.join(", ")}")
  }

  lines
}

fn explain<V: Shown>(verdict: Verdict<V>) -> Text {
  match verdict {
    :outliers(blamed) => {
      names = blamed.map(version => "{version}").join(", ")
      if blamed.size == 1 {
        "the likely outlier is {names}"
      } else {
        "the likely outliers are {names}"
      }
    }
    :tie => "it's a tie, so nobody is blamed"
    :unconfirmed => "only one family backs the leading answer, so nobody is blamed"
    :overlap => "the camps overlap, so nobody is blamed"
  }
}

fn inputs(count: Int) -> Text { count.with_noun("input", "inputs") }

// Prints a value as a list prints its items. That quotes and escapes text, so that an empty input
// or a tab can be seen.
pub fn literal<T: Shown + Copy>(value: T) -> Text {
  in_brackets = "{[value]}"
  in_brackets[1..in_brackets.size - 1]
}

// Puts three word counters to a vote: an old routine, a port of it, and a rewrite.

import vote { Example, Panel, Report, Waiver }

type Version = legacy | port | rewrite

fn count_words(version: Version, line: Text) -> Int {
  match version {
    :legacy => line.split(' ').filter(word => not word.is_empty()).size
    :port => if line.is_empty() { 0 } else { line.count(" ") + 1 }
    :rewrite => line.words().count()
  }
}

// The count that legacy and the rewrite both give, if they do.
fn agreed_count(line: Text) -> Int? {
  count = count_words(:legacy, line)
  if count_words(:rewrite, line) == count { count } else { none }
}

// Covers a line if legacy took this separator for a letter, and the rewrite took it for a space. To
// check just one side, or only that the line has one, would hide any other bug on that line.
fn is_due_to(example: Example<Version, Text, Int>, separator: Str) -> Bool {
  example.answers[:legacy] == agreed_count(example.input.replace(separator, "x"))
    and example.answers[:rewrite] == agreed_count(example.input.replace(separator, " "))
}

fn waivers() -> List<Waiver<Version, Text, Int>> {
  [
    Waiver {
      reason: "tabs now separate words",
      camps: [[:legacy, :port], [:rewrite]],
      covers: is_due_to(_, "\t"),
    },
    Waiver {
      reason: "so do hyphens",
      camps: [[:legacy, :port], [:rewrite]],
      covers: is_due_to(_, "-"),
    },
  ]
}

fn compare_counters(lines: [Text]) -> Report<Version, Text, Int> {
  vote.compare(
    Panel.new(Version.all, related: [[:legacy, :port]]),
    lines,
    run: count_words,
    same: (a, b) => a == b,
    size: line => line.size,
    waivers: waivers(),
  )
}

fn main() -> u8 {
  lines: List<Text> = [
    "", "one two", "one  two three", "a  b", "name\tage", "well-known", "up\ndown",
  ]
  report = compare_counters(lines)
  Console.print("{report}")
  if report.disputed == 0 and report.unused_waivers().is_empty() { 0 } else { 1 }
}

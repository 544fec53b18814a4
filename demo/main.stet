// Puts three word counters to a vote: an old routine, a port of it, and a rewrite.

import vote { Example, Panel, Report, Waiver }

type Version = legacy | port | rewrite

fn count_words(version: Version, line: Text) -> Int {
  match version {
    :legacy => line.split(' ').filter(word => not word.is_empty()).size
    :port => if line.is_empty() { 0 } else { line.count(" ") + 1 }
    :rewrite => line.words().count()
  }
}

fn has_tab(example: Example<Version, Text, Int>) -> Bool { example.input.has('\t') }
fn has_hyphen(example: Example<Version, Text, Int>) -> Bool { example.input.has('-') }

fn compare_counters(lines: [Text]) -> Report<Version, Text, Int> {
  vote.compare(
    Panel.new(Version.all, related: [[:legacy, :port]]),
    lines,
    run: count_words,
    same: (a, b) => a == b,
    size: line => line.size,
    waivers: [
      Waiver {
        reason: "tabs now separate words",
        camps: [[:legacy, :port], [:rewrite]],
        covers: has_tab,
      },
      Waiver { reason: "so do hyphens", camps: [[:legacy, :port], [:rewrite]], covers: has_hyphen },
    ],
  )
}

fn main() -> u8 {
  lines: List<Text> = [
    "", "one two", "one  two three", "a  b", "name\tage", "well-known", "up\ndown",
  ]
  report = compare_counters(lines)
  Console.print("{report}")
  if report.disputed == 0 and report.unused_waivers().is_empty() { 0 } else { 1 }
}

// Adds a fourth word counter, which takes either side of a difference that's already accepted.

import vote { Example, Panel, Waiver }

type Version = legacy | port | rewrite | fast

fn count_words(version: Version, line: Text) -> Int {
  if version == :rewrite or (version == :fast and line.size >= 8) { return line.words().count() }
  line.split(' ').filter(word => not word.is_empty()).size
}

// The count that legacy and the rewrite both give, if they do.
fn agreed_count(line: Text) -> Int? {
  count = count_words(:legacy, line)
  if count_words(:rewrite, line) == count { count } else { none }
}

// Covers a line if legacy took this separator for a letter, and the rewrite took it for a space. To
// check just one side, or only that the line has one, would hide any other bug on that line.
fn is_due_to(example: Example<Version, Text, Int>, separator: Str) -> Bool {
  example.answers[:legacy] == agreed_count(example.input.replace(separator, "x"))
    and example.answers[:rewrite] == agreed_count(example.input.replace(separator, " "))
}

// The camps see to it that port matches legacy, and that fast takes one side or the other.
fn tabs() -> Waiver<Version, Text, Int> {
  Waiver {
    reason: "tabs now separate words",
    camps: [[:legacy, :port], [:rewrite]],
    covers: is_due_to(_, "\t"),
  }
}

fn main() {
  lines: List<Text> = ["one two", "a\tb", "name\tage"]
  panel = Panel.new(Version.all)
  report = vote.compare(panel, lines, count_words, (a, b) => a == b, line => line.size, [tabs()])
  Console.print("{report}")
}

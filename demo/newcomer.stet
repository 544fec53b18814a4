// Adds a fourth word counter, which takes either side of a difference that's already accepted.

import vote { Example, Panel, Waiver }

type Version = legacy | port | rewrite | fast

fn count_words(version: Version, line: Text) -> Int {
  if version == :rewrite or (version == :fast and line.size >= 8) { return line.words().count() }
  line.split(' ').filter(word => not word.is_empty()).size
}

// The count that legacy and the rewrite both give, if they do.
fn agreed_count(line: Text) -> Int? {
  count = count_words(:legacy, line)
  if count_words(:rewrite, line) == count { count } else { none }
}

// Legacy takes a tab for a letter, and the rewrite takes it for a space. The waiver's camps see to
// it that port matches legacy, and that fast takes one side or the other.
fn is_due_to_tabs(example: Example<Version, Text, Int>) -> Bool {
  example.answers[:legacy] == agreed_count(example.input.replace("\t", "x"))
    and example.answers[:rewrite] == agreed_count(example.input.replace("\t", " "))
}

fn main() {
  lines: List<Text> = ["one two", "a\tb", "name\tage"]
  tabs = Waiver<Version, Text, Int> {
    reason: "tabs now separate words",
    camps: [[:legacy, :port], [:rewrite]],
    covers: is_due_to_tabs,
  }

  panel = Panel.new(Version.all)
  report = vote.compare(panel, lines, count_words, (a, b) => a == b, line => line.size, [tabs])
  Console.print("{report}")
}

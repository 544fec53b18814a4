// Adds a fourth word counter, which takes either side of a difference that's already accepted.

import vote { Example, Panel, Waiver }

type Version = legacy | port | rewrite | fast

fn count_words(version: Version, line: Text) -> Int {
  if version == :rewrite or (version == :fast and line.size >= 8) { return line.words().count() }
  line.split(' ').filter(word => not word.is_empty()).size
}

// The rewrite counts tabs as spaces, and fast has to take one side or the other.
fn is_due_to_tabs(example: Example<Version, Text, Int>) -> Bool {
  count = count_words(:legacy, example.input.replace("\t", " "))
  fast = example.answers.get(:fast)
  example.answers.get(:rewrite) == count and (fast == count or fast == example.answers.get(:legacy))
}

fn main() {
  lines: List<Text> = ["one two", "a\tb", "name\tage"]
  tabs = Waiver<Version, Text, Int> {
    reason: "tabs now separate words",
    camps: [[:legacy, :port], [:rewrite]],
    covers: is_due_to_tabs,
  }

  panel = Panel.new(Version.all)
  report = vote.compare(panel, lines, count_words, (a, b) => a == b, line => line.size, [tabs])
  Console.print("{report}")
}

// Checks that cutting's memory grows with its findings, and not with the inputs that it takes. This
// is apart from large.stet because it measures the peak of the whole process.

import unix { Process }
import vote { Panel, Poll }

const input_count = 1000
const max_bytes = 100_000_000

data Wrong { what: Text }

fn check_peak(what: Str) {
  :ok(_, _, peak) = Process.resource_usage() else fail Wrong { what: "can't measure memory" }
  if peak >= max_bytes { fail Wrong { what: "{what} took {peak / 1_000_000} MB" } }
}

fn long_text(position: Int) -> Text { "x".repeat(900_000) + "{position}" + "y".repeat(99_990) }
fn is_wrong(version: Int, text: Text) -> Bool { version == 1 and text.size >= 900_000 }

// Every cut of a 1 MB input ends at the same 900 KB text.
fn one_large_finding() {
  var poll = Poll<Int, Text, Bool>.new(Panel.new([0, 1, 2]))
  for position in 0..input_count {
    _ = poll.add(long_text(position), is_wrong, (a, b) => a == b, text => text.size)
  }

  result = vote.cut(
    poll.report(),
    run: is_wrong,
    same: (a, b) => a == b,
    size: text => text.size,
    propose: text => vote.in_order<Text>(
      if text.size > 900_000 { ["x".repeat(900_000)] } else { [] }
    ),
    fetch: long_text,
    inputs_per_group: input_count,
    tries_per_input: 10,
  )

  found = result.groups[0].findings.map(
    finding => (finding.input, finding.positions, finding.is_finished)
  )
  if found != [("x".repeat(900_000), List.filled_by(input_count, at => Int(at)), true)] {
    fail Wrong { what: "there isn't one finished finding with every position" }
  }

  check_peak("one large finding")
}

fn main() { one_large_finding() }

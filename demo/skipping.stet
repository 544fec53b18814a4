// Gives lines to the escapers one at a time, skips one that can't be run, and cuts the disputes.

import vote { Findings, Panel, Poll, Report }

type Version = legacy | port | rewrite
data Unreadable {}

fn escape(version: Version, line: Text) -> Text {
  if version == :port and line == "BAD" { fail Unreadable {} }
  match version {
    :legacy | :rewrite => line.replace("&", "&amp;").replace("]]>", "]]&gt;")
    :port => line.replace("&", "&amp")
  }
}

fn poll_and_cut(
  lines: [Text],
  inputs_per_group: Int = 10,
) -> (Report<Version, Text, Text>, Findings<Version, Text, Text>) {
  var poll = Poll<Version, Text, Text>.new(Panel.new(Version.all))

  // A line that fails takes no position, so this has the index of the line at each position.
  var indexes = List<Int>()
  for index, line in lines {
    _ = poll.add(line, escape, (a, b) => a == b, one => one.size) catch Unreadable(_) {
      Console.print("skipped line {index}: {line}")
      continue
    }

    indexes.push(index)
  }

  report = poll.report()
  findings = vote.cut(
    report,
    run: escape,
    same: (a, b) => a == b,
    size: line => line.size,
    propose: vote.text_removals,
    fetch: position => lines[indexes[position]],
    inputs_per_group: inputs_per_group,
    tries_per_input: 1000,
  )

  (report, findings)
}

fn main() {
  (report, findings) = poll_and_cut(["R&D", "BAD", "plain", "a[b[0]]> 1", "x & y"])
  Console.print("{report}\n\n{findings}")
}

import system { FakeStdout }

with Console = FakeStdout.new()

test "all three disputes are cut after a line is skipped" {
  (report, findings) = poll_and_cut(["R&D", "BAD", "plain", "a[b[0]]> 1", "x & y"])
  expect (report.total, report.agreed, report.disputed) == (4, 1, 3)
  expect report.disputes.map(group => group.positions) == [[0, 2, 3]]
  expect findings.groups[0].findings.map(finding => (finding.input, finding.positions))
    == [("&", [0, 3]), ("]]>", [2])]
  expect findings.groups[0].not_reproduced.is_empty()
}

table Line   | text: Str | cause: Str {
  unreadable | "BAD"     | ""
  plain      | "plain"   | ""
  ampersand  | "x & y"   | "&"
  brackets   | "a]]>b"   | "]]>"
}

test "each dispute is cut to its own cause, whichever lines are skipped" (lines: List<Line>) {
  (report, findings) = poll_and_cut(lines.map(line => Text(line.text)), Int.max_value())
  var causes = List.filled(report.total, Text(""))
  for group in findings.groups {
    for finding in group.findings {
      for position in finding.positions { causes[position] = finding.input }
    }
  }

  expect causes == lines.filter(line => line != :unreadable).map(line => Text(line.cause))
}

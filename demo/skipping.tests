import system { FakeLog, FakeStdout }

with Console = FakeStdout.new()

test "the demo says which line it skipped, and finds both bugs" {
  var stdout = FakeStdout.new()
  code = with Console = edit stdout, Log = FakeLog.new() { main() }
  expect code == 0
  expect stdout.out.utf8_lossy() == """
    skipped line 1: BAD
    4 inputs: 1 agreed, 0 waived, 3 disputed

    Disputed on 3 inputs: the likely outlier is port
      smallest: "R&D" (position 0)
      2 votes: legacy = "R&amp;D", rewrite = "R&amp;D"
      1 vote: port = "R&ampD"

    1 disputed group: 2 findings

    Disputed on 3 inputs: the likely outlier is port
      finding: "&" (positions 0, 3)
        2 votes: legacy = "&amp;", rewrite = "&amp;"
        1 vote: port = "&amp"
      finding: "]]>" (position 2)
        2 votes: legacy = "]]&gt;", rewrite = "]]&gt;"
        1 vote: port = "]]>"

    """
}

test "all three disputes are cut after a line is skipped" {
  (report, findings) = poll_and_cut(["R&D", "BAD", "plain", "a[b[0]]> 1", "x & y"])
  expect (report.total, report.agreed, report.disputed) == (4, 1, 3)
  expect report.disputes.map(group => group.positions) == [[0, 2, 3]]
  expect findings.groups[0].findings.map(finding => (finding.input, finding.positions))
    == [("&", [0, 3]), ("]]>", [2])]
  expect findings.groups[0].not_reproduced.is_empty()
}

table Line   | text: Str | cause: Str {
  unreadable | "BAD"     | ""
  plain      | "plain"   | ""
  ampersand  | "x & y"   | "&"
  brackets   | "a]]>b"   | "]]>"
}

test "each dispute is cut to its own cause, whichever lines are skipped" (lines: List<Line>) {
  (report, findings) = poll_and_cut(lines.map(line => Text(line.text)), Int.max_value())
  var causes = List.filled(report.total, Text(""))
  for group in findings.groups {
    for finding in group.findings {
      for position in finding.positions { causes[position] = finding.input }
    }
  }

  expect causes == lines.filter(line => line != :unreadable).map(line => Text(line.cause))
}

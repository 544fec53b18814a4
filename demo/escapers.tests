import system { FakeLog, FakeStdout }

test "the demo finds both of the bugs in one group" {
  var stdout = FakeStdout.new()
  code = with Console = edit stdout, Log = FakeLog.new() { main() }
  expect code == 0
  expect stdout.out.utf8_lossy() == """
    1 disputed group: 2 findings

    Disputed on 4 inputs: the likely outlier is port
      finding: "&" (positions 2, 3)
        2 votes: legacy = "&amp;", rewrite = "&amp;"
        1 vote: port = "&amp"
      finding: "]]>" (position 0)
        2 votes: legacy = "]]&gt;", rewrite = "]]&gt;"
        1 vote: port = "]]>"
      not taken: 1 input

    """
}

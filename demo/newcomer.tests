import system { FakeLog, FakeStdout }

test "one waiver accounts for both of the sides that the newcomer takes" {
  var stdout = FakeStdout.new()
  code = with Console = edit stdout, Log = FakeLog.new() { main() }
  expect code == 0
  expect stdout.out.utf8_lossy() == """
    3 inputs: 1 agreed, 2 waived, 0 disputed

    Waived on 1 input
      smallest: "a\\x09b" (position 1)
      3 votes: legacy = 1, port = 1, fast = 1
      1 vote: rewrite = 2

    Waived on 1 input
      smallest: "name\\x09age" (position 2)
      2 votes: legacy = 1, port = 1
      2 votes: rewrite = 2, fast = 2

    Waiver used on 2 inputs: tabs now separate words

    """
}

test "the waiver accepts the rewrite's right count, and no third answer from the newcomer" {
  (rewrite, fast) = (each(0..5), each(0..5))
  var poll = vote.Poll.new(Panel.new(Version.all), [tabs()])
  answers = [1, 1, rewrite, fast]
  status =
    poll.add("a\tb", (version, _) => answers[Int(version)], (a, b) => a == b, line => line.size)
  expect (status == :waived) == (rewrite == 2 and 1 <= fast <= 2)
}

test "the waiver covers the right count on each side, and no other" (
  are_tabs: List<Bool>,
  error: i16,
) {
  line = "a\ta" + are_tabs.map(is_tab => if is_tab { "\ta" } else { " a" }).join("")
  (old_count, new_count) = (1 + are_tabs.count(is_tab => not is_tab), 2 + are_tabs.size)
  for (legacy, rewrite) in [
    (old_count + error, new_count),
    (old_count, new_count + error),
    (old_count + error, new_count + error),
    (old_count, new_count),
  ] {
    answers =
      Map.of(Version.all, version => (version, if version == :rewrite { rewrite } else { legacy }))
    example = Example<Version, Text, Int> { position: 0, size: line.size, input: line, answers }
    expect is_due_to(example, "\t") == (legacy == old_count and rewrite == new_count)
  }
}

import system { FakeLog, FakeStdout }

test "the demo finds the port's bug, a tie and a stale waiver" {
  var stdout = FakeStdout.new()
  code = with Console = edit stdout, Log = FakeLog.new() { main() }
  expect code == 1
  expect stdout.out.utf8_lossy() == """
    7 inputs: 3 agreed, 1 waived, 3 disputed

    Disputed on 2 inputs: the likely outlier is port
      smallest: "a  b" (position 3)
      1 vote: legacy = 2, rewrite = 2
      0 votes: port = 3

    Disputed on 1 input: it's a tie, so nobody is blamed
      smallest: "up\\ndown" (position 6)
      1 vote: legacy = 1, port = 1
      1 vote: rewrite = 2

    Waived on 1 input
      smallest: "name\\x09age" (position 4)
      1 vote: legacy = 1, port = 1
      1 vote: rewrite = 2

    Waiver used on 1 input: tabs now separate words
    Unused waiver: so do hyphens

    """
}

test "a new difference isn't waived because its line also has a tab or a hyphen" {
  report = compare_counters(["up\ndown\tleft", "well-known\nfact"])
  expect (report.waived, report.disputed) == (0, 2)
  expect report.unused_waivers() == ["tabs now separate words", "so do hyphens"]
}

table Gap | text: Str {
  space   | " "
  tab     | "\t"
  newline | "\n"
  hyphen  | "-"
}

test "a line is only waived if tabs are all that the counters differ over" (gaps: List<Gap>) {
  report = compare_counters(["a" + gaps.map(gap => "{gap.text}a").join("")])
  is_new = gaps.has(:newline)
  is_accepted = gaps.has(:tab) and not is_new
  expect (report.waived, report.disputed) == (Int(is_accepted), Int(is_new))
  expect report.waivers.map(waiver => waiver.match_count) == [Int(is_accepted), 0]
}

test "the waiver for tabs accepts the right count and no other" {
  count = each(0..=9)
  answers = Map.of(Version.all, version => (version, if version == :rewrite { count } else { 2 }))
  example = Example<Version, Text, Int> { position: 0, size: 5, input: "a\tb c", answers }
  expect is_due_to(example, "\t") == (count == 3)
}

// Each choice of one or more versions.
const choices_of_versions: List<List<Version>> = [
  [:legacy],
  [:port],
  [:rewrite],
  [:legacy, :port],
  [:legacy, :rewrite],
  [:port, :rewrite],
  [:legacy, :port, :rewrite],
]

test "no waiver hides a wrong count, whichever versions give it" (gaps: List<Gap>, error: u16) {
  line = "a" + gaps.map(gap => "{gap.text}a").join("")
  lines = [line, line + "\ta", line + "-a"]
  excess = Int(error) + 1
  for wrong in choices_of_versions {
    report = vote.compare(
      Panel.new(Version.all),
      lines,
      run: (version, one) => count_words(version, one)
        + if wrong.has(version) { excess } else { 0 },
      same: (a, b) => a == b,
      size: one => one.size,
      waivers: waivers(),
    )

    // If the rewrite alone counts one more word for each hyphen, that's an accepted difference.
    accepted = lines.count(one => {
      wrong == [:rewrite] and one.count("-") == excess and not one.has('\t') and not one.has('\n')
    })

    expect report.waivers.map(waiver => waiver.match_count) == [0, accepted]
  }
}

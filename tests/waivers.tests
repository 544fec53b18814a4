import vote { Example, Poll, Waiver }
import ./helpers { Version, strangers, uses_of }
import ./numbers { NumberWaiver, known, rewrite_differs_from_7 }
import ./rows { RowWaiver, answer, compare }

fn ends_with(example: Example<Version, Text, u8>, suffix: Str) -> Bool {
  example.input.ends_with(suffix)
}

// Accepts the rewrite standing alone, on rows with this suffix.
fn quirk(suffix: Str) -> RowWaiver {
  Waiver {
    reason: "quirk {suffix}",
    camps: [[:rewrite], [:port, :legacy]],
    covers: ends_with(_, suffix),
  }
}

test "an accepted difference is kept apart from a new one that splits the same way" {
  report = compare(strangers(), ["aab..", "aab!", "aaa!", "ccd.!"], [quirk("!")])
  expect (report.total, report.agreed, report.waived, report.disputed) == (4, 1, 2, 1)
  expect report.accepted.map(group => group.positions) == [[1, 3]]
  expect report.disputes.map(group => group.positions) == [[0]]
  expect report.accepted[0].smallest.input == "aab!"
    and report.disputes[0].smallest.input == "aab.."
  expect report.unused_waivers().is_empty()
}

test "a waiver for one version doesn't hide another's difference" {
  report = compare(strangers(), ["abc!", "aba!", "abb!"], [quirk("!")])
  expect (report.waived, report.disputed) == (0, 3)
  expect report.unused_waivers() == ["quirk !"]
}

test "a waiver is unused once its difference is gone, or if there are no inputs" {
  expect compare(strangers(), ["aaa!", "aab?"], [quirk("!"), quirk("?")]).unused_waivers()
    == ["quirk !"]
  expect compare(strangers(), [], [quirk("!")]).unused_waivers() == ["quirk !"]
}

test "an input that two waivers match is counted once, and uses both" {
  report = compare(strangers(), ["aab?!", "aab!"], [quirk("!"), quirk("?!")])
  expect report.waived == 2 and report.unused_waivers().is_empty()
  expect uses_of(report) == [2, 1]
}

test "two waivers with one reason are counted apart" {
  other_camps = NumberWaiver { ..known(), camps: [[:legacy], [:port]] }
  report = numbers.compare([8, 8], rewrite_differs_from_7, [known(), other_camps])
  expect report.waived == 2 and report.accepted.map(group => group.smallest.position) == [0]
  expect "{report}".ends_with("\nWaiver used on 2 inputs: known\nUnused waiver: known")
  expect report.unused_waivers() == ["known"]
}

fn rewrite_answers_b(example: Example<Version, Text, u8>) -> Bool {
  example.answers[:rewrite] == 'b'
}

test "a waiver can insist on the answer that was accepted" {
  report = compare(strangers(), ["aab", "aac"], [Waiver { ..quirk(""), covers: rewrite_answers_b }])
  expect report.accepted[0].positions == [0] and report.disputes[0].positions == [1]
}

test "overlapping camps can be waived, but only with the same version in the middle" {
  drift = Waiver { ..quirk(""), camps: [[:legacy, :port], [:port, :rewrite]] }
  var poll = Poll.new(strangers(), [drift])
  statuses = ["abc", "bac", "ace"].map(
    row => poll.add(Text(row), answer, (a, b) => (Int(a) - b).abs() <= 1, _ => 0)
  )
  expect statuses == [:waived, :disputed, :disputed]
}

data Broken {}

fn rewrite_fails(version: Version, n: Int) -> Int {
  if version == :rewrite { fail Broken {} }
  rewrite_differs_from_7(version, n)
}

test "an input that fails takes no position, and isn't a use of the waiver that covers it" {
  var poll = Poll.new(strangers(), [known()])
  expect poll.add(8, rewrite_fails, (a, b) => a == b, n => n) fails Broken {}
  expect poll.add(40, rewrite_differs_from_7, (a, b) => a == b, n => n) == :disputed
  expect poll.add(8, rewrite_differs_from_7, (a, b) => a == b, n => n) == :waived

  report = poll.report()
  expect report.total == 2 and uses_of(report) == [1]
  expect (report.disputes + report.accepted).map(group => (group.smallest.input, group.positions))
    == [(40, [0]), (8, [1])]
}

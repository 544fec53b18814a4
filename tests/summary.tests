import vote { Example, Panel }
import ./rows { RowWaiver, Version, answer, compare, strangers, with_relatives }

test "a run with no differences takes one line" {
  expect "{compare(strangers(), ["aaa"])}" == "1 input: 1 agreed, 0 waived, 0 disputed"
}

fn is_anything(_example: Example<Version, Text, u8>) -> Bool { true }

test "the heading writes all four counts alike" {
  rows =
    List<Text>.filled(1760, "aaa") + List<Text>.filled(1001, "aab") + List<Text>.filled(1240, "aba")
  waiver = RowWaiver { reason: "known", camps: [[:legacy, :port], [:rewrite]], covers: is_anything }
  expect "{compare(strangers(), rows, [waiver])}".lines()[0]
    == "4,001 inputs: 1,760 agreed, 1,001 waived, 1,240 disputed"
}

test "each group says why nobody is blamed, and text is quoted" {
  expect "{compare(with_relatives(), ["aab\n\t", "abc"])}" == """
    2 inputs: 0 agreed, 0 waived, 2 disputed

    Disputed on 1 input: it's a tie, so nobody is blamed
      smallest: "aab\\n\\x09" (position 0)
      1 vote: legacy = 97, port = 97
      1 vote: rewrite = 98

    Disputed on 1 input: only one family backs the leading answer, so nobody is blamed
      smallest: "abc" (position 1)
      0 votes: legacy = 97
      0 votes: port = 98
      1 vote: rewrite = 99
    """
}

test "overlapping camps have no votes, and a caller can word the values" {
  rows: List<Text> = ["abc"]
  report = vote.compare(strangers(), rows, answer, (a, b) => (Int(a) - b).abs() <= 1, _ => 0)
  expect report.text_by(row => row.upper_ascii(), byte => "{Char(byte)}") == """
    1 input: 0 agreed, 0 waived, 1 disputed

    Disputed on 1 input: the camps overlap, so nobody is blamed
      smallest: ABC (position 0)
      camp: legacy = a, port = b
      camp: port = b, rewrite = c
    """
}

test "every outlier is named" {
  panel = Panel<Int>.new([1, 2, 3, 4])
  report = vote.compare(panel, [2], (version, n) => max(version, n), (a, b) => a == b, n => n)
  expect "{report}".contains("Disputed on 1 input: the likely outliers are 3, 4\n")
}

test "a long input is shown whole" {
  row = "aab" + "é.".repeat(5000)
  expect "{compare(strangers(), [row])}".contains("smallest: \"{row}\" (position 0)")
}

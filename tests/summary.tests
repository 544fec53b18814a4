import vote { Panel }
import ./helpers { is_anything, strangers, with_relatives }
import ./numbers { port_differs_from_7, two_disputes }
import ./rows { RowWaiver, answer, compare }

test "a run with no differences takes one line" {
  expect "{compare(strangers(), ["aaa"])}" == "1 input: 1 agreed, 0 waived, 0 disputed"
}

test "the heading writes all four counts alike" {
  rows =
    List<Text>.filled(1760, "aaa") + List<Text>.filled(1001, "aab") + List<Text>.filled(1240, "aba")
  waiver = RowWaiver { reason: "known", camps: [[:legacy, :port], [:rewrite]], covers: is_anything }
  expect "{compare(strangers(), rows, [waiver])}".lines()[0]
    == "4,001 inputs: 1,760 agreed, 1,001 waived, 1,240 disputed"
}

test "each group says why nobody is blamed, and text is quoted" {
  expect "{compare(with_relatives(), ["aab\n\t", "abc"])}" == """
    2 inputs: 0 agreed, 0 waived, 2 disputed

    Disputed on 1 input: it's a tie, so nobody is blamed
      smallest: "aab\\n\\x09" (position 0)
      1 vote: legacy = 97, port = 97
      1 vote: rewrite = 98

    Disputed on 1 input: only one family backs the leading answer, so nobody is blamed
      smallest: "abc" (position 1)
      0 votes: legacy = 97
      0 votes: port = 98
      1 vote: rewrite = 99
    """
}

test "overlapping camps have no votes, and a caller can word the values" {
  rows: List<Text> = ["abc"]
  report = vote.compare(strangers(), rows, answer, (a, b) => (Int(a) - b).abs() <= 1, _ => 0)
  expect report.text_by(row => row.upper_ascii(), byte => "{Char(byte)}") == """
    1 input: 0 agreed, 0 waived, 1 disputed

    Disputed on 1 input: the camps overlap, so nobody is blamed
      smallest: ABC (position 0)
      camp: legacy = a, port = b
      camp: port = b, rewrite = c
    """
}

test "every outlier is named" {
  panel = Panel<Int>.new([1, 2, 3, 4])
  report = vote.compare(panel, [2], (version, n) => max(version, n), (a, b) => a == b, n => n)
  expect "{report}".contains("Disputed on 1 input: the likely outliers are 3, 4\n")
}

test "a long input is shown whole" {
  row = "aab" + "é.".repeat(5000)
  expect "{compare(strangers(), [row])}".contains("smallest: \"{row}\" (position 0)")
}

test "findings print like a report, and say which cuts stopped and what was left" {
  inputs = [12, 9, 400, 13, 99, 98, 50, 60]
  report = numbers.compare(inputs, two_disputes)
  result = numbers.cut(report, inputs, count: 5, tries: 4, run: (version, n) => {
    if 98 <= n <= 99 { n } else { two_disputes(version, n) }
  })

  expect "{result}" == """
    2 disputed groups: 3 findings

    Disputed on 7 inputs: the likely outlier is port
      finding: 12 (positions 0, 3)
        2 votes: legacy = 12, rewrite = 12
        1 vote: port = -12
      finding: 25 (position 2), stopped at the limit
        2 votes: legacy = 25, rewrite = 25
        1 vote: port = -25
      not reproduced: positions 4, 5
      not taken: 2 inputs

    Disputed on 1 input: it's a tie, so nobody is blamed
      finding: 7 (position 1), stopped at the limit
        1 vote: legacy = 7
        1 vote: port = 8
        1 vote: rewrite = 9
    """
}

test "a caller can word the values in findings" {
  result = numbers.cut(numbers.compare([40], port_differs_from_7), [40], port_differs_from_7)
  expect result.text_by(n => "#{n}", n => "<{n}>") == """
    1 disputed group: 1 finding

    Disputed on 1 input: the likely outlier is port
      finding: #7 (position 0)
        2 votes: legacy = <7>, rewrite = <7>
        1 vote: port = <-7>
    """
}

test "with no disputes, findings take one line" {
  result = numbers.cut(numbers.compare([3], port_differs_from_7), [3], port_differs_from_7)
  expect "{result}" == "0 disputed groups: 0 findings"
}

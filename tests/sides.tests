// A version that a waiver leaves out has to side with one that it names.

import vote { Example, Panel, Poll, Report, Waiver }

type Version = legacy | port | rewrite | fast | slim
type NumberWaiver = Waiver<Version, Int, Int>

// Three answers, no two of which match.
const a = 100
const b = 200
const c = 300

fn is_near(one: Int, other: Int) -> Bool { (one - other).abs() <= 1 }
fn is_below_10(example: Example<Version, Int, Int>) -> Bool { example.input < 10 }
fn is_any(_example: Example<Version, Int, Int>) -> Bool { true }

fn known() -> NumberWaiver {
  Waiver { reason: "known", camps: [[:legacy, :port], [:rewrite]], covers: is_below_10 }
}

// The inputs count from 1, and each has a row with an answer for each version on the panel.
fn compare(rows: [List<Int>], waivers: [NumberWaiver]) -> Report<Version, Int, Int> {
  vote.compare(
    Panel.new(Version.all.first_items(rows[0].size)),
    List.filled_by(rows.size, at => at + 1),
    run: (version, n) => rows[n - 1][Int(version)],
    same: is_near,
    size: n => n,
    waivers: waivers,
  )
}

fn waived(report: Report<Version, Int, Int>) -> List<Int> {
  report.accepted.map(group => group.smallest.input)
}

fn disputed(report: Report<Version, Int, Int>) -> List<(Int, vote.Verdict<Version>)> {
  report.disputes.map(group => (group.smallest.input, group.verdict))
}

fn uses_of(report: Report<Version, Int, Int>) -> List<Int> {
  report.waivers.map(waiver => waiver.match_count)
}

const each_side_and_neither: List<List<Int>> = [[a, a, b, b], [a, a, b, a], [a, a, b, c]]

test "a third answer from a version that's left out is disputed" {
  report = compare(each_side_and_neither, [known()])
  expect waived(report) == [1, 2] and uses_of(report) == [2]
  expect disputed(report) == [(3, :outliers([:rewrite, :fast]))]
}

test "a poll disputes a third answer too" {
  var poll = Poll.new(Panel.new(Version.all.first_items(4)), [known()])
  statuses = [1, 2, 3].map(input => {
    poll.add(input, (version, n) => each_side_and_neither[n - 1][Int(version)], is_near, n => n)
  })

  expect statuses == [:waived, :waived, :disputed]
}

test "a third answer is no use of the waiver" {
  expect compare([[a, a, b, c]], [known()]).unused_waivers() == ["known"]
}

test "another waiver can accept the third answer" {
  three_ways = NumberWaiver {
    reason: "three ways",
    camps: [[:legacy, :port], [:rewrite], [:fast]],
    covers: is_any,
  }

  report = compare(each_side_and_neither, [known(), three_ways])
  expect waived(report) == [1, 2, 3] and uses_of(report) == [2, 1]
}

test "two versions that are left out can't just side with each other" {
  report = compare([[a, a, b, a, b], [a, a, b, c, c]], [known()])
  expect waived(report) == [1] and disputed(report) == [(2, :tie)] and uses_of(report) == [1]
}

test "a version that's left out can't match just part of a camp, or bridge two" {
  report = compare([[10, 11, 20, 21], [10, 11, 20, 12], [10, 10, 12, 11]], [known()])
  expect waived(report) == [1] and disputed(report) == [(2, :overlap), (3, :overlap)]
}

test "two versions that are left out can't join one camp and differ from each other" {
  expect disputed(compare([[10, 10, 20, 9, 11]], [known()])) == [(1, :overlap)]
}

fn from_7(row: [Int], version: Version, n: Int) -> Int {
  if n >= 7 { row[Int(version)] } else { a }
}

test "a waiver only holds a cut back if the version that it leaves out takes a side" {
  (fast, expected) = each((c, 7), (b, 10))
  row = [a, a, b, fast]
  panel = Panel.new(Version.all.first_items(4))
  report =
    vote.compare(panel, [40], (version, n) => from_7(row, version, n), is_near, n => n, [known()])
  result = vote.cut(
    report,
    run: (version, n) => from_7(row, version, n),
    same: is_near,
    size: n => n,
    propose: n => vote.in_order([n.floor_div(2), n - 1]),
    fetch: _ => panic("the only input is the example"),
    inputs_per_group: 1,
    tries_per_input: 1000,
    waivers: [known()],
  )

  expect report.disputed == 1
  expect result.groups[0].findings.map(finding => (finding.input, finding.is_finished))
    == [(expected, true)]
}

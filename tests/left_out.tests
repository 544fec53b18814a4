// Waivers that name only some of a panel's versions. Those have to split as the camps say, and each
// version that's left out has to side with one of them.

import vote { Example, Poll, Status, Verdict }
import ./helpers { Version, is_anything, strangers, uses_of }
import ./numbers { NumberReport, NumberWaiver, known }

// One input's answers: from legacy, port and rewrite, which `known` names, and then from fast and
// perhaps slim, which it leaves out. Answers match when they're at most 1 apart.
type Row = List<Int>

// Three answers, no two of which match.
const a = 100
const b = 200
const c = 300

// There's an input for each row, and they count up from `first`.
fn compare(rows: [Row], waivers: [NumberWaiver], first: Int = 1) -> NumberReport {
  numbers.compare(
    List.filled_by(rows.size, at => first + at),
    (version, n) => rows[n - first][Int(version)],
    waivers,
    panel: strangers(rows[0].size),
    tolerance: 1,
  )
}

// What a poll with `known` says of each row.
fn statuses(rows: [Row]) -> List<Status> {
  var poll = Poll.new(strangers(rows[0].size), [known()])
  List.filled_by(rows.size, at => {
    poll.add(at + 1, (version, _) => rows[at][Int(version)], (x, y) => (x - y).abs() <= 1, n => n)
  })
}

fn waived(report: NumberReport) -> List<Int> { report.accepted.map(group => group.smallest.input) }

fn disputed(report: NumberReport) -> List<(Int, Verdict<Version>)> {
  report.disputes.map(group => (group.smallest.input, group.verdict))
}

test "one waiver accounts for a group on each side that the version it leaves out takes" {
  rows: List<Row> = [[a, a, b, b], [a, a, b, a], [a, a, a, a]]
  report = compare(rows, [known()])
  expect (report.agreed, report.waived, report.disputed) == (1, 2, 0)
  expect waived(report) == [1, 2] and uses_of(report) == [2]
  expect "{report}".ends_with("\n\nWaiver used on 2 inputs: known")
  expect statuses(rows) == [:waived, :waived, :agreed]
}

test "the versions that are named have to split as the camps say, on an input that's covered" {
  // `known` covers 9 and not 10.
  report = compare([[a, b, b, b], [a, a, b, b]], [known()], first: 9)
  expect report.disputed == 2 and report.unused_waivers() == ["known"]
  expect disputed(report) == [(9, :outliers([:legacy])), (10, :tie)]
}

test "a waiver that names every version matches just its own split" {
  whole = NumberWaiver {
    reason: "whole",
    camps: [[:legacy, :port], [:rewrite, :fast]],
    covers: is_anything,
  }

  report = compare([[a, a, b, b], [a, a, b, a], [a, a, a, a]], [known(), whole])
  expect report.waived == 2 and uses_of(report) == [2, 1]
}

fn fast_answers_b(example: Example<Version, Int, Int>) -> Bool { example.answers[:fast] == b }

test "a waiver's test sees the answer of a version that it leaves out" {
  waiver = NumberWaiver { ..known(), covers: fast_answers_b }
  report = compare([[a, a, b, b], [a, a, b, a], [a, a, a, a]], [waiver])
  expect report.accepted.map(group => group.positions) == [[0]] and uses_of(report) == [1]
  expect disputed(report) == [(2, :outliers([:rewrite]))]
}

test "a version that's left out may not stand alone, even beside the accepted difference" {
  expect statuses([[a, a, b, c], [a, a, a, b]]) == [:disputed, :disputed]
}

test "a third answer from a version that's left out is disputed, by a poll too" {
  rows: List<Row> = [[a, a, b, b], [a, a, b, a], [a, a, b, c]]
  report = compare(rows, [known()])
  expect waived(report) == [1, 2] and uses_of(report) == [2]
  expect disputed(report) == [(3, :outliers([:rewrite, :fast]))]
  expect statuses(rows) == [:waived, :waived, :disputed]
}

test "a third answer is no use of the waiver" {
  expect compare([[a, a, b, c]], [known()]).unused_waivers() == ["known"]
}

test "another waiver can accept the third answer" {
  three_ways = NumberWaiver {
    reason: "three ways",
    camps: [[:legacy, :port], [:rewrite], [:fast]],
    covers: is_anything,
  }

  report = compare([[a, a, b, b], [a, a, b, a], [a, a, b, c]], [known(), three_ways])
  expect waived(report) == [1, 2, 3] and uses_of(report) == [2, 1]
}

test "two versions that are left out can't just side with each other" {
  report = compare([[a, a, b, a, b], [a, a, b, c, c]], [known()])
  expect waived(report) == [1] and disputed(report) == [(2, :tie)] and uses_of(report) == [1]
}

test "a version that's left out can't match just part of a camp, or bridge two" {
  report = compare([[10, 11, 20, 21], [10, 11, 20, 12], [10, 10, 12, 11]], [known()])
  expect waived(report) == [1] and disputed(report) == [(2, :overlap), (3, :overlap)]
}

test "two versions that are left out can't join one camp and differ from each other" {
  expect disputed(compare([[10, 10, 20, 9, 11]], [known()])) == [(1, :overlap)]
}

// The versions give this row from 7 up, and agree below that.
fn from_7(row: Row, version: Version, n: Int) -> Int {
  if n >= 7 { row[Int(version)] } else { a }
}

// The finding for the input 40, which has to finish without using the waiver.
fn cut_40(row: Row, waiver: NumberWaiver) -> Int {
  report = numbers.compare([40], (version, n) => from_7(row, version, n), [waiver], strangers(4))

  // The only input is the example, so there's nothing to fetch.
  result = numbers.cut(report, [], (version, n) => from_7(row, version, n), [waiver], count: 1)
  findings = result.groups[0].findings
  expect findings.size == 1 and findings[0].is_finished
  expect report.disputed == 1 and report.unused_waivers() == ["known"]
  findings[0].input
}

test "a waiver only holds a cut back if the version that it leaves out takes a side" {
  expect cut_40([a, a, b, b], known()) == 10
  expect cut_40([a, a, b, c], known()) == 7
}

test "a cut isn't held back by a waiver whose versions split another way" {
  expect cut_40([a, a, b, b], NumberWaiver { ..known(), camps: [[:legacy], [:port]] }) == 7
}

// Waivers that name only some of a panel's versions.

import vote { Example, Findings, Panel, Poll, Report, Status, Waiver, WaiverError }

type Version = legacy | port | rewrite | fast
type NumberWaiver = Waiver<Version, Int, u8>

fn panel() -> Panel<Version> {
  Panel.new(Version.all) catch _ { panic("it's valid") }
}

// A letter for each version, in order.
table letters(n: Int) -> Str {
  1 or 12 => "aabb"
  2       => "aaba"
  4       => "abbb"
  5       => "aabc"
  6       => "aaab"
  else    => "aaaa"
}

fn answer(version: Version, n: Int) -> u8 { letters(n)[Int(version)] }

fn is_below(example: Example<Version, Int, u8>, limit: Int) -> Bool { example.input < limit }
fn is_any(_example: Example<Version, Int, u8>) -> Bool { true }
fn fast_answers_b(example: Example<Version, Int, u8>) -> Bool { example.answers[:fast] == 'b' }

fn without_fast() -> NumberWaiver {
  Waiver { reason: "known", camps: [[:legacy, :port], [:rewrite]], covers: is_below(_, 10) }
}

fn compare(
  inputs: [Int],
  waivers: [NumberWaiver],
  run: fn(Version, Int) -> u8,
) -> Report<Version, Int, u8> {
  vote.compare(panel(), inputs, run, (a, b) => a == b, n => n, waivers)
}

fn statuses(inputs: [Int], waiver: NumberWaiver) -> List<Status> {
  var poll = Poll.new(panel(), [waiver])
  inputs.map(input => poll.add(input, answer, (a, b) => a == b, n => n))
}

fn uses_of(report: Report<Version, Int, u8>) -> List<Int> {
  report.waivers.map(waiver => waiver.match_count)
}

test "one waiver accounts for a group on each side that the version it leaves out takes" {
  report = compare([1, 2, 3], [without_fast()], answer)
  expect (report.agreed, report.waived, report.disputed) == (1, 2, 0)
  expect report.accepted.map(group => group.smallest.input) == [1, 2] and uses_of(report) == [2]
  expect "{report}".ends_with("\n\nWaiver used on 2 inputs: known")
  expect statuses([1, 2, 3], without_fast()) == [:waived, :waived, :agreed]
}

test "the versions that are named have to split as the camps say, on an input that's covered" {
  report = compare([12, 4], [without_fast()], answer)
  expect report.disputed == 2 and report.unused_waivers() == ["known"]
  expect report.disputes.map(group => group.verdict) == [:tie, :outliers([:legacy])]
}

test "a version that's left out may not stand alone, even beside the accepted difference" {
  expect statuses([5, 6], without_fast()) == [:disputed, :disputed]
}

test "a waiver that names every version still matches just its own split" {
  whole = NumberWaiver {
    reason: "whole",
    camps: [[:legacy, :port], [:rewrite, :fast]],
    covers: is_any,
  }

  report = compare([1, 2, 3], [without_fast(), whole], answer)
  expect report.waived == 2 and uses_of(report) == [2, 1]
}

test "a waiver's test sees the answer of a version that it leaves out" {
  report = compare([1, 2, 3], [Waiver { ..without_fast(), covers: fast_answers_b }], answer)
  expect report.accepted.map(group => group.positions) == [[0]] and uses_of(report) == [1]
  expect report.disputes.map(group => (group.smallest.input, group.verdict))
    == [(2, :outliers([:rewrite]))]
}

fn never_run(_version: Version, _n: Int) -> u8 { panic("it was run") }

fn camps_with_no_difference() -> List<List<List<Version>>> {
  [
    [[:legacy, :port]],
    [[:rewrite]],
    [],
    [[], []],
    [[:rewrite], []],
    [[:rewrite], [:rewrite]],
    [[:legacy, :port], [:port, :fast], [:fast, :legacy]],
  ]
}

test "a waiver that keeps no two of its versions apart is refused before anything runs" {
  for camps in camps_with_no_difference() {
    waivers = [Waiver { ..without_fast(), camps }]
    expect compare([1], waivers, never_run) fails WaiverError { problem: :no_difference, .. }
    expect Poll.new(panel(), waivers) fails WaiverError { problem: :no_difference, .. }
  }
}

test "a waiver that names an unknown version is refused before anything runs" {
  three = Panel<Version>.new([:legacy, :port, :rewrite])
  waivers = [Waiver { ..without_fast(), camps: [[:legacy], [:fast]] }]
  expect vote.compare(three, [1], never_run, (a, b) => a == b, n => n, waivers) fails WaiverError {
    problem: :unknown_version("fast"),
    ..,
  }

  expect Poll.new(three, waivers) fails WaiverError { problem: :unknown_version("fast"), .. }
}

fn tie_from_7(version: Version, n: Int) -> u8 {
  answer(version, if n >= 7 { 1 } else { 3 })
}

fn cut(
  report: Report<Version, Int, u8>,
  waivers: [NumberWaiver],
  run: fn(Version, Int) -> u8,
) -> Findings<Version, Int, u8> {
  vote.cut(
    report,
    run: run,
    same: (a, b) => a == b,
    size: n => n,
    propose: n => vote.in_order([n.floor_div(2), n - 1]),
    fetch: _ => panic("the only input is the example"),
    inputs_per_group: 1,
    tries_per_input: 1000,
    waivers: waivers,
  )
}

// The finding for the input 40, which has to finish without using the waiver.
fn cut_40(waiver: NumberWaiver) -> Int {
  report = compare([40], [waiver], tie_from_7)
  findings = cut(report, [waiver], tie_from_7).groups[0].findings
  expect findings.size == 1 and findings[0].is_finished
  expect report.disputed == 1 and report.unused_waivers() == ["known"]
  findings[0].input
}

test "a cut stays clear of what's waived by a waiver that leaves a version out" {
  expect cut_40(without_fast()) == 10
}

test "a cut isn't held back by a waiver whose versions split another way" {
  expect cut_40(Waiver { ..without_fast(), camps: [[:legacy], [:port]] }) == 7
}

test "cutting refuses a waiver that keeps no two versions apart, even under the right reason" {
  report = compare([40].first_items(each(0, 1)), [without_fast()], tie_from_7)
  for camps in camps_with_no_difference() {
    expect cut(report, [Waiver { ..without_fast(), camps }], never_run) fails :different_waivers
  }
}

test "cutting refuses a waiver that names an unknown version, even under the right reason" {
  three = Panel<Version>.new([:legacy, :port, :rewrite])
  report = vote.compare(three, [40], tie_from_7, (a, b) => a == b, n => n, [without_fast()])
  waiver = Waiver { ..without_fast(), camps: [[:legacy, :port], [:rewrite, :fast]] }
  expect cut(report, [waiver], never_run) fails :different_waivers
}

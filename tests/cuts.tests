import vote { CutError, CutGroup, Example, Finding, Poll }
import ./helpers { Version, strangers }
import ./numbers {
  NumberWaiver, compare, cut, is_below, known, port_differs_from_7, rewrite_differs_from_7, simpler,
  two_disputes,
}

// Each finding's input and positions, and whether it's finished.
fn found<I: Copy + Owned, O: Copy + Owned>(
  group: CutGroup<Version, I, O>,
) -> List<(I, List<Int>, Bool)> {
  group.findings.map(finding => (finding.input, finding.positions, finding.is_finished))
}

fn has_two_bugs(version: Version, line: Text) -> Bool {
  version == :port and (line.contains("&") or line.contains("<<"))
}

fn cut_lines(count: Int) -> CutGroup<Version, Text, Bool> {
  lines: List<Text> = ["one << two", "plain", "rock & roll", "R&D", "this & that"]
  report = vote.compare(strangers(), lines, has_two_bugs, (a, b) => a == b, line => line.size)
  result = vote.cut(
    report,
    run: has_two_bugs,
    same: (a, b) => a == b,
    size: line => line.size,
    propose: vote.text_removals,
    fetch: at => lines[at],
    inputs_per_group: count,
    tries_per_input: 1000,
  )

  expect report.disputes[0].smallest.input == "R&D" and result.groups.size == 1
  result.groups[0]
}

test "two bugs in one group make two findings, and the commoner comes first" {
  group = cut_lines(10)
  expect found(group) == [("&", [2, 3, 4], true), ("<<", [0], true)]
  expect group.not_taken == 0 and group.not_reproduced.is_empty()
}

test "the example is taken first, and then the others by position" {
  expect found(cut_lines(1)) == [("&", [3], true)] and cut_lines(1).not_taken == 3
  expect found(cut_lines(2)) == [("<<", [0], true), ("&", [3], true)]
    and cut_lines(2).not_taken == 2
  expect cut_lines(0) fails :too_few_inputs
}

test "a proposal is only run if it's smaller, and then once by each version" {
  var calls = List<(Version, Int)>()
  result = cut(compare([40], port_differs_from_7), [40], tries: 10, run: (version, n) => {
    calls.push((version, n))
    port_differs_from_7(version, n)
  })

  answers = Map<Version, Int>.of_pairs([(:legacy, 7), (:port, -7), (:rewrite, 7)])
  expect result.groups[0].findings
    == [Finding { input: 7, size: 7, answers, positions: [0], is_finished: true }]
  expect calls == [40, 20, 10, 5, 9, 4, 8, 4, 7, 3, 6].flat_map(
    n => strangers().versions.map(version => (version, n))
  )
}

test "a cut stops at the limit if it needs another try" {
  (tries, expected) = each((9, 7), (3, 10), (0, 40))
  result = cut(compare([40], port_differs_from_7), [40], port_differs_from_7, tries: tries)
  expect found(result.groups[0]) == [(expected, [0], false)]
}

fn port_waiver(take covers: fn(Example<Version, Int, Int>) -> Bool) -> NumberWaiver {
  NumberWaiver { ..known(), camps: [[:port], [:rewrite, :legacy]], covers }
}

test "a cut stays clear of what's waived, and doesn't use the waiver" {
  inputs = [40, 8].first_items(each(1, 2))
  waivers = [port_waiver(is_below(_, 12))]
  report = compare(inputs, port_differs_from_7, waivers)
  expect cut(report, inputs, port_differs_from_7, waivers).groups.map(found) == [[(12, [0], true)]]
  expect report.waivers[0].match_count == inputs.size - 1
}

test "cutting goes by the waiver that it's given, so long as it has the report's reason" {
  report = compare([40], rewrite_differs_from_7, [known()])
  expect cut(report, [40], rewrite_differs_from_7, [known()], count: 1).groups.map(found)
    == [[(10, [0], true)]]

  other_camps = NumberWaiver { ..known(), camps: [[:legacy], [:port]] }
  expect cut(report, [40], rewrite_differs_from_7, [other_camps], count: 1).groups.map(found)
    == [[(7, [0], true)]]

  wider = NumberWaiver { ..known(), covers: is_below(_, 50) }
  result = cut(report, [40], rewrite_differs_from_7, [wider], count: 1)
  expect result.groups[0].not_reproduced == [0]
  expect "{result}".lines()[0] == "1 disputed group: 0 findings"
}

test "a cut keeps its own group's split, whatever the verdict" {
  result = cut(compare([40, 9], two_disputes), [40, 9], two_disputes)
  expect result.groups.map(group => group.verdict) == [:outliers([:port]), :tie]
  expect result.groups[0].camps == [[:legacy, :rewrite], [:port]]
  expect result.groups.map(found) == [[(12, [0], true)], [(7, [1], true)]]
}

test "an input from a poll that no longer shows the dispute isn't cut" {
  inputs = [40, 3, 30]
  var poll = Poll<Version, Int, Int>.new(strangers())
  for input in inputs {
    _ = poll.add(input, port_differs_from_7, (a, b) => a == b, n => n)
  }

  result = cut(poll.report(), inputs, (version, n) => {
    if n == 40 { n } else { port_differs_from_7(version, n) }
  })

  expect result.groups[0].not_reproduced == [0] and found(result.groups[0]) == [(7, [2], true)]
  expect poll.report().disputed == 2
}

data Broken { on: Int }

test "a version's failure fails the step, and leaves the report" {
  report = compare([40], port_differs_from_7)
  expect cut(report, [40], (version, n) => {
    if version == :rewrite and n == 5 { fail Broken { on: n } }
    port_differs_from_7(version, n)
  }) fails Broken { on: 5 }

  expect report.disputed == 1 and report.disputes[0].smallest.input == 40
}

fn fetch_nothing(position: Int) -> Int { fail Broken { on: position } }

test "a failure to fetch fails the step, and the example needs no fetching" {
  report = compare([30, 40], port_differs_from_7)
  expect vote.cut(
    report,
    port_differs_from_7,
    (a, b) => a == b,
    n => n,
    simpler,
    fetch_nothing,
    2,
    9,
  ) fails Broken { on: 1 }
}

// Input 0 may be cut to 20 and input 1 to 10, going by each proposal's own size and answers.
fn is_below_its_floor(example: Example<Version, Int, Int>) -> Bool {
  floor = [20, 10][example.position]
  example.size < floor and example.answers[:port] > -floor
}

test "a waiver sees a proposal's size and answers, and the position that it came from" {
  waivers = [port_waiver(is_below_its_floor)]
  report = compare([50, 40], port_differs_from_7, waivers)
  expect cut(report, [50, 40], port_differs_from_7, waivers).groups.map(found)
    == [[(20, [0], true), (10, [1], true)]]
}

test "a finding is finished if any of its cuts is, whichever came first" {
  // Four tries finish a cut from 8 or from 14. From 9, they only just reach 7.
  inputs = each([8, 9], [14, 9])
  result = cut(compare(inputs, port_differs_from_7), inputs, port_differs_from_7, tries: 4)
  expect found(result.groups[0]) == [(7, [0, 1], true)]
}

test "a finding is no larger than any input that led to it, even if equal inputs differ in size" {
  // The example, 1, ends at -0, which equals the other input but is larger.
  inputs = [1.0, 0.0]
  report = vote.compare(strangers(), inputs, is_port, (a, b) => a == b, _ => 0)
  result = vote.cut(
    report,
    run: is_port,
    same: (a, b) => a == b,
    size: x => if x == 0.0 { Int(x.bits() != 0) } else { 2 },
    propose: _ => vote.in_order<F64>([-0.0]),
    fetch: at => inputs[at],
    inputs_per_group: 2,
    tries_per_input: 9,
  )

  expect result.groups[0].findings.map(
    finding => (finding.input.bits(), finding.size, finding.positions)
  ) == [(0, 0, [0, 1])]
}

fn is_port<I>(version: Version, _input: I) -> Bool { version == :port }

// A Path has no ==.
test "inputs that can't be compared for equality can still be put to the vote" {
  inputs: List<Path> = ["a.txt"]
  expect vote.compare(strangers(), inputs, is_port, (a, b) => a == b, _ => 0).disputed == 1
}

// A caller's own iterator, which counts down and fails at 20.
type Countdown { last: Int }

Countdown is Iterator {
  fn next(edit self) -> Int? fails Broken {
    @last -= 1
    if @last == 20 { fail Broken { on: 20 } }
    @last
  }
}

data Missing {}

fn fetch_missing(_position: Int) -> Int { fail Missing {} }

test "proposals can come from a caller's own iterator, whose failure fails the step" {
  report = compare([40], port_differs_from_7)
  expect vote.cut(
    report,
    port_differs_from_7,
    (a, b) => a == b,
    n => n,
    n => Countdown { last: n },
    fetch_missing,
    1,
    99,
  ) fails Broken { on: 20 }
}

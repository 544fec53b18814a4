// Runs the package at sizes that the other tests don't reach.

import vote { Example, Panel, Waiver }

data Wrong { what: Text }

fn is_even(example: Example<Int, Int, Int>) -> Bool { example.input % 2 == 0 }

// Version 2 is off on every fifth of a million inputs, and the even ones are waived.
fn many_inputs() {
  report = vote.compare(
    Panel<Int>.new([0, 1, 2]),
    List.filled_by(1_000_000, n => n),
    run: (version, n) => if version == 2 and n % 5 == 0 { -1 } else { n },
    same: (a, b) => a == b,
    size: n => -n,
    waivers: [Waiver { reason: "even", camps: [[0, 1], [2]], covers: is_even }],
  )

  counts = (report.agreed, report.waived, report.disputed)
  if counts != (800_000, 100_000, 100_000) or report.disputes[0].smallest.input != 999_995 {
    fail Wrong { what: "{report}" }
  }
}

// Each of 16 versions answers with one bit of the input, so every input splits its own way.
fn many_groups() {
  report = vote.compare(
    Panel.new(List.filled_by(16, version => version), related: [[0, 1, 2], [3, 4]]),
    List.filled_by(1 << 15, n => n),
    run: (version, n) => (n >> version) & 1,
    same: (a, b) => a == b,
    size: n => n,
  )

  if report.agreed != 1 or report.disputes.size != (1 << 15) - 1 {
    fail Wrong { what: "{report.agreed} agreed, in {report.disputes.size} groups" }
  }
}

// Half of those splits set version 1 apart from version 0, and one waiver takes all their groups.
// The inputs are doubled so that is_even covers them, since `cut` isn't proved for a program that
// has two functions for one type of waiver.
fn many_waived_groups() {
  report = vote.compare(
    Panel.new(List.filled_by(16, version => Int(version))),
    List.filled_by(1 << 15, n => 2 * n),
    run: (version, n) => ((n / 2) >> version) & 1,
    same: (a, b) => a == b,
    size: n => n,
    waivers: [Waiver { reason: "0 and 1 differ", camps: [[0], [1]], covers: is_even }],
  )

  counts = [report.waived, report.accepted.size, report.waivers[0].match_count]
  if counts != [1 << 14; 3] { fail Wrong { what: "{counts}" } }
}

// Cuts an input that version 1 alone gets wrong, which has to finish within 10 seconds.
fn cut_long_input<I: Equal + Copy + Owned, P: Iterator of I>(
  input: I,
  is_wrong: fn(I) -> Bool,
  size: pure fn(I) -> Int,
  propose: fn(I) -> P,
  expected: I,
) {
  start = Clock.monotonic()
  report = vote.compare(
    Panel<Int>.new([0, 1, 2]),
    [input],
    run: (version, one) => version == 1 and is_wrong(one),
    same: (a, b) => a == b,
    size: size,
  )

  result = vote.cut(
    report,
    run: (version, one) => version == 1 and is_wrong(one),
    same: (a, b) => a == b,
    size: size,
    propose: propose,
    fetch: _ => input,
    inputs_per_group: 10,
    tries_per_input: 1000,
  )

  elapsed = Clock.monotonic() - start
  [finding] = result.groups[0].findings else fail Wrong { what: "there isn't one finding" }
  if finding.input != expected or not finding.is_finished or elapsed > 10s {
    fail Wrong { what: "cut to a size of {finding.size} in {elapsed}" }
  }
}

fn long_inputs() {
  cut_long_input(
    "x".repeat(50_000) + "é" + "x".repeat(49_999),
    is_wrong: text => text.contains("é"),
    size: text => text.size,
    propose: vote.text_removals,
    expected: "é",
  )

  cut_long_input(
    List.filled_by(100_000, n => Int(n)),
    is_wrong: items => items.has(17) and items.has(99_000),
    size: items => items.size,
    propose: vote.list_removals,
    expected: [17, 99_000],
  )
}

// All of 200,000 disputed inputs are taken, and each is cut to its last three digits.
fn many_cuts() {
  report = vote.compare(
    Panel<Int>.new([0, 1]),
    List.filled_by(200_000, n => Int(n)),
    run: (version, _) => version,
    same: (a, b) => a == b,
    size: n => n,
  )

  result = vote.cut(
    report,
    run: (version, _) => version,
    same: (a, b) => a == b,
    size: n => n,
    propose: n => vote.in_order([n % 1000]),
    fetch: position => position,
    inputs_per_group: 200_000,
    tries_per_input: 1,
  )

  counts = result.groups[0].findings.map(finding => (finding.input, finding.positions.size))
  if counts != List.filled_by(1000, n => (Int(n), 200)) { fail Wrong { what: "{counts}" } }
}

fn main() {
  many_inputs()
  many_groups()
  many_waived_groups()
  long_inputs()
  many_cuts()
}

// Runs the package at sizes that the other tests don't reach.

import vote { Example, Panel, Waiver }

data Wrong { what: Text }

fn is_even(example: Example<Int, Int, Int>) -> Bool { example.input % 2 == 0 }

// Version 2 is off on every fifth of a million inputs, and the even ones are waived.
fn many_inputs() {
  report = vote.compare(
    Panel<Int>.new([0, 1, 2]),
    List.filled_by(1_000_000, n => n),
    run: (version, n) => if version == 2 and n % 5 == 0 { -1 } else { n },
    same: (a, b) => a == b,
    size: n => -n,
    waivers: [Waiver { reason: "even", camps: [[0, 1], [2]], covers: is_even }],
  )

  counts = (report.agreed, report.waived, report.disputed)
  if counts != (800_000, 100_000, 100_000) or report.disputes[0].smallest.input != 999_995 {
    fail Wrong { what: "{report}" }
  }
}

// Each of 16 versions answers with one bit of the input, so every input splits its own way.
fn many_groups() {
  report = vote.compare(
    Panel.new(List.filled_by(16, version => version), related: [[0, 1, 2], [3, 4]]),
    List.filled_by(1 << 15, n => n),
    run: (version, n) => (n >> version) & 1,
    same: (a, b) => a == b,
    size: n => n,
  )

  if report.agreed != 1 or report.disputes.size != (1 << 15) - 1 {
    fail Wrong { what: "{report.agreed} agreed, in {report.disputes.size} groups" }
  }
}

fn main() {
  many_inputs()
  many_groups()
}

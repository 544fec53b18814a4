// A comparison for tests of waivers and cutting, in which a number is its own input and size.

import vote { Example, Findings, InOrder, Panel, Report, Waiver }
import ./helpers { Version, strangers }

pub type NumberWaiver = Waiver<Version, Int, Int>
pub type NumberReport = Report<Version, Int, Int>

pub fn port_differs_from_7(version: Version, n: Int) -> Int {
  if version == :port and n >= 7 { -n } else { n }
}

pub fn rewrite_differs_from_7(version: Version, n: Int) -> Int {
  Int(version == :rewrite and n >= 7)
}

// The port differs from 12 up, and all three differ from 7 to 11.
pub fn two_disputes(version: Version, n: Int) -> Int {
  if 7 <= n <= 11 { n + Int(version) } else { port_differs_from_7(version, n) }
}

pub fn never_run(_version: Version, _n: Int) -> Int { panic("it was run") }

// The first proposal isn't smaller, so it should never be tried.
pub fn simpler(n: Int) -> InOrder<Int> { vote.in_order([n, n.floor_div(2), n - 1]) }

pub fn is_below(example: Example<Version, Int, Int>, limit: Int) -> Bool { example.input < limit }

pub fn known() -> NumberWaiver {
  Waiver { reason: "known", camps: [[:legacy, :port], [:rewrite]], covers: is_below(_, 10) }
}

pub fn compare(
  inputs: [Int],
  run: fn(Version, Int) -> Int,
  waivers: [NumberWaiver] = [],
  panel: Panel<Version> = strangers(),
  tolerance: Int = 0,
) -> NumberReport {
  vote.compare(panel, inputs, run, (a, b) => (a - b).abs() <= tolerance, n => n, waivers)
}

pub fn cut<E>(
  report: NumberReport,
  inputs: [Int],
  run: fn(Version, Int) -> Int fails E,
  waivers: [NumberWaiver] = [],
  count: Int = 10,
  tries: Int = 1000,
) -> Findings<Version, Int, Int> {
  vote.cut(report, run, (a, b) => a == b, n => n, simpler, at => inputs[at], count, tries, waivers)
}

// A comparison for tests of cutting, in which a number is its own input and size.

import vote { Example, Findings, InOrder, Report, Waiver }
import ./rows { Version, strangers }

pub type NumberWaiver = Waiver<Version, Int, Int>

pub fn port_differs_from_7(version: Version, n: Int) -> Int {
  if version == :port and n >= 7 { -n } else { n }
}

// The port differs from 12 up, and all three differ from 7 to 11.
pub fn two_disputes(version: Version, n: Int) -> Int {
  if 7 <= n <= 11 { n + Int(version) } else { port_differs_from_7(version, n) }
}

pub fn simpler(n: Int) -> InOrder<Int> { vote.in_order([n, n.floor_div(2), n - 1]) }

pub fn port_waiver(take covers: fn(Example<Version, Int, Int>) -> Bool) -> NumberWaiver {
  Waiver { reason: "known", camps: [[:port], [:rewrite, :legacy]], covers }
}

pub fn compare(
  inputs: [Int],
  run: fn(Version, Int) -> Int,
  waivers: [NumberWaiver] = [],
) -> Report<Version, Int, Int> {
  vote.compare(strangers(), inputs, run, (a, b) => a == b, n => n, waivers)
}

pub fn cut<E>(
  report: Report<Version, Int, Int>,
  inputs: [Int],
  run: fn(Version, Int) -> Int fails E,
  waivers: [NumberWaiver] = [],
  count: Int = 10,
  tries: Int = 1000,
) -> Findings<Version, Int, Int> {
  vote.cut(report, run, (a, b) => a == b, n => n, simpler, at => inputs[at], count, tries, waivers)
}

// A comparison for tests, whose inputs spell out what each version answers.

import vote { Panel, Report, Waiver }
import ./helpers { Version }

pub type RowWaiver = Waiver<Version, Text, u8>

// In the input "aab...", legacy and port answer 'a', and rewrite answers 'b'.
pub fn answer(version: Version, row: Text) -> u8 { row[Int(version)] }

pub fn compare(
  panel: Panel<Version>,
  rows: [Text],
  waivers: [RowWaiver] = [],
) -> Report<Version, Text, u8> {
  vote.compare(
    panel,
    rows,
    run: answer,
    same: (a, b) => a == b,
    size: row => row.size,
    waivers: waivers,
  )
}

// The versions, panels and small functions that the tests in this folder share.

import vote { Example, Panel, Report }

// Most tests only put the first three on their panel.
pub type Version = legacy | port | rewrite | fast | slim

// The first versions, none of which are related.
pub fn strangers(count: Size = 3) -> Panel<Version> {
  Panel.new(Version.all.first_items(count)) catch _ { panic("it's valid") }
}

pub fn with_relatives() -> Panel<Version> {
  Panel.new(strangers().versions, related: [[:legacy, :port]]) catch _ { panic("it's valid") }
}

pub fn is_anything<I: Copy + Owned, O: Copy + Owned>(_example: Example<Version, I, O>) -> Bool {
  true
}

// How many inputs each waiver matched.
pub fn uses_of<I: Copy + Owned, O: Copy + Owned>(report: Report<Version, I, O>) -> List<Int> {
  report.waivers.map(waiver => waiver.match_count)
}

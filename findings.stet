// What cutting a report's disputed inputs found.

import ./ballot { Verdict }
import ./cuts { Cut }
import ./piles { Example }
import ./report { Group }
import ./summary

pub data Findings<V: Key + Copy + Owned, I: Copy + Owned, O: Copy + Owned> {
  // One for each of the report's disputes, in the same order.
  groups: List<CutGroup<V, I, O>>,
}

pub Findings<V: Shown, I: Shown, O: Shown> is Shown {
  fn text(self) -> Text {
    summary.write_findings(self, summary.literal, summary.literal)
  }
}

// The text that findings print as, for inputs or answers that need a wording of their own.
pub fn Findings.text_by<V: Key + Shown + Copy + Owned, I: Copy + Owned, O: Copy + Owned>(
  self,
  show_input: pure fn(I) -> Text,
  show_answer: pure fn(O) -> Text,
) -> Text {
  summary.write_findings(self, show_input, show_answer)
}

// Each of the group's inputs is in exactly one finding, not reproduced, or not taken.
pub data CutGroup<V: Key + Copy + Owned, I: Copy + Owned, O: Copy + Owned> {
  // These three are the report's.
  camps: List<List<V>>,
  votes: List<Int>,
  verdict: Verdict<V>,
  // Those with the most positions come first, and then those with the lowest position.
  findings: List<Finding<V, I, O>>,
  // The positions of the inputs that no longer showed the dispute, in rising order.
  not_reproduced: List<Int>,
  not_taken: Int,
}

// An input that one or more cuts ended at.
pub data Finding<V: Key + Copy + Owned, I: Copy + Owned, O: Copy + Owned> {
  input: I,
  size: Int,
  answers: Map<V, O>,
  // The positions of the inputs that led to it, in rising order.
  positions: List<Int>,
  // Whether any of those cuts ran out of proposals. If not, they all stopped at the limit.
  is_finished: Bool,
}

// Cuts the inputs at the group's first few positions, starting with its example's.
pub fn gather<V: Key + Copy + Owned, I: Equal + Copy + Owned, O: Copy + Owned, E>(
  group: Group<V, I, O>,
  max_inputs: Int,
  cut_at: fn(Int) -> Cut<V, I, O>? fails E,
) -> CutGroup<V, I, O> fails E {
  require max_inputs >= 1

  claim if succeeds { result.accounts_for(group, max_inputs) }
  claim if succeeds {
    result.camps == group.camps and result.votes == group.votes and result.verdict == group.verdict
  }

  taken = starting_with(group.smallest.position, group.positions, max_inputs)
  var findings = List<Finding<V, I, O>>(), not_reproduced = List<Int>()
  for at, position in taken {
    invariant total(findings) + not_reproduced.size == at
    invariant every other: Int {
      times_found(findings, other) + not_reproduced.count_of(other) == taken[..at].count_of(other)
    }

    if cut_at(position) is some(cut) {
      file(edit findings, position, cut)
    } else {
      not_reproduced.push(position)
    }
  }

  put_in_order(edit findings)
  not_reproduced.sort()
  CutGroup {
    camps: group.camps,
    votes: group.votes,
    verdict: group.verdict,
    findings,
    not_reproduced,
    not_taken: group.positions.size - taken.size,
  }
}

// At most `count` of the positions, with `first` moved to the front.
fn starting_with(first: Int, positions: [Int], count: Int) -> List<Int> {
  require count >= 1

  claim if positions.count_of(first) == 1 {
    result.size == min(count, positions.size)
      and result.count_of(first) == 1
      and every position: Int { result.count_of(position) <= positions.count_of(position) }
  }

  at = positions.find(first) else panic("a group lists its example")
  var all = [first] + positions[..at] + positions[at + 1..]
  all.truncate(count)
  all
}

fn put_in_order<V: Key + Copy + Owned, I: Copy + Owned, O: Copy + Owned>(
  edit findings: List<Finding<V, I, O>>,
) {
  claim total(findings) == total(old findings)
  claim every position: Int {
    times_found(findings, position) == times_found(old findings, position)
  }

  for edit finding in findings { finding.positions.sort() }
  findings.sort_by(finding => (-finding.positions.size, finding.positions[0]))
}

// Adds a cut to the finding whose input is equal to its own, or makes it a new one.
fn file<V: Key + Copy + Owned, I: Equal + Copy + Owned, O: Copy + Owned>(
  edit findings: List<Finding<V, I, O>>,
  position: Int,
  take cut: Cut<V, I, O>,
) {
  claim total(findings) == total(old findings) + 1
  claim every other: Int {
    times_found(findings, other) == times_found(old findings, other) + Int(other == position)
  }

  Example { size, input, answers, .. } = take cut.example
  at = findings.find_where(finding => finding.input == input) else {
    findings.push(Finding {
      input,
      size,
      answers,
      positions: [position],
      is_finished: cut.is_finished,
    })

    return
  }

  edit finding = findings[at]
  finding.positions.push(position)
  if cut.is_finished { finding.is_finished = true }

  // Equal inputs can differ in size, as 0 and -0 do when they're measured by their bits.
  if size < finding.size { finding = Finding { ..finding, input, size, answers } }
}

// As many inputs were taken as the limit allows, starting with the example. Each of those is listed
// once, in a finding or as not reproduced, and the rest are counted as not taken.
internal spec fn CutGroup.accounts_for(self, group: Group<V, I, O>, max_inputs: Int) -> Bool {
  opaque
  if group.positions.count_of(group.smallest.position) != 1 { return true }
  taken = total(@findings) + @not_reproduced.size
  taken == min(max_inputs, group.positions.size)
    and taken + @not_taken == group.positions.size
    and @times_listed(group.smallest.position) == 1
    and every position: Int {
      @times_listed(position) <= group.positions.count_of(position)
    }
}

spec fn CutGroup.times_listed(self, position: Int) -> Int {
  times_found(@findings, position) + @not_reproduced.count_of(position)
}

spec fn total<V: Key + Copy + Owned, I: Copy + Owned, O: Copy + Owned>(
  findings: [Finding<V, I, O>],
) -> Int {
  findings.sum(finding => finding.positions.size)
}

spec fn times_found<V: Key + Copy + Owned, I: Copy + Owned, O: Copy + Owned>(
  findings: [Finding<V, I, O>],
  position: Int,
) -> Int {
  findings.sum(finding => finding.positions.count_of(position))
}

// What cutting a report's disputed inputs found.

import ./ballot { Verdict }
import ./cuts { Cut, Dispute }
import ./example { Example }
import ./report { Group }
import ./summary
import ./waivers { Waiver }

pub data Findings<V: Key + Copy + Owned, I: Copy + Owned, O: Copy + Owned> {
  // One for each of the report's disputes, in the same order.
  groups: List<CutGroup<V, I, O>>,
}

pub Findings<V: Shown, I: Shown, O: Shown> is Shown {
  fn text(self) -> Text {
    summary.write_findings(self, summary.literal, summary.literal)
  }
}

// The text that findings print as, for inputs or answers that need a wording of their own.
pub fn Findings.text_by<V: Key + Shown + Copy + Owned, I: Copy + Owned, O: Copy + Owned>(
  self,
  show_input: pure fn(I) -> Text,
  show_answer: pure fn(O) -> Text,
) -> Text {
  summary.write_findings(self, show_input, show_answer)
}

// Each of the group's inputs is in exactly one finding, not reproduced, or not taken.
pub data CutGroup<V: Key + Copy + Owned, I: Copy + Owned, O: Copy + Owned> {
  // These three are the report's.
  camps: List<List<V>>,
  votes: List<Int>,
  verdict: Verdict<V>,
  // Those with the most positions come first, and then those with the lowest position.
  findings: List<Finding<V, I, O>>,
  // The positions of the inputs that no longer showed the dispute, in rising order.
  not_reproduced: List<Int>,
  not_taken: Int,
}

// An input that one or more cuts ended at.
pub data Finding<V: Key + Copy + Owned, I: Copy + Owned, O: Copy + Owned> {
  input: I,
  size: Int,
  answers: Map<V, O>,
  // The positions of the inputs that led to it, in rising order.
  positions: List<Int>,
  // Whether any of those cuts ran out of proposals. If not, they all stopped at the limit.
  is_finished: Bool,
}

// Cuts the group's example, and then its other inputs by position.
pub fn cut_group<V: Key + Copy + Owned, I: Equal + Copy + Owned, O: Copy + Owned, P: Iterator of I, E>(
  group: Group<V, I, O>,
  waivers: [Waiver<V, I, O>],
  run: fn(V, I) -> O fails E,
  same: pure fn(O, O) -> Bool,
  size: pure fn(I) -> Int,
  propose: fn(I) -> P,
  fetch: fn(Int) -> I fails E,
  max_inputs: Int,
  max_tries: Int,
) -> CutGroup<V, I, O> fails E | P.Failure {
  require max_inputs >= 1

  claim if succeeds { result.accounts_for(group, max_inputs) }
  claim if succeeds { result.is_judged_like(group) }

  claim if succeeds {
    every finding in result.findings { finding.shows(group, waivers, run, same, size) }
  }

  claim if succeeds {
    every finding in result.findings { finding.is_no_larger(group, fetch, size) }
  }

  dispute = Dispute.new(group, waivers)
  taken = starting_with(group.smallest.position, group.positions, max_inputs)
  var findings = List<Finding<V, I, O>>(), not_reproduced = List<Int>()

  // Only the proof lists every cut. The code keeps the findings alone, since the cuts may not fit
  // in memory together.
  spec var ended = List<Cut<V, I, O>>()
  for at, position in taken {
    invariant every cut in ended { cuts.shows(cut.example, group, waivers, run, same, size) }
    invariant every cut in ended {
      is_at_most(cut.example.size, cut.example.position, group, fetch, size)
    }

    invariant every finding in findings { finding.comes_from(ended) }
    invariant total(findings) + not_reproduced.size == at
    invariant every other: Int {
      times_found(findings, other) + not_reproduced.count_of(other) == taken[..at].count_of(other)
    }

    input = if position == group.smallest.position { group.smallest.input } else { fetch(position) }
    if dispute.cut(input, position, run, same, size, propose, max_tries) is some(cut) {
      prove cuts.shows(cut.example, group, waivers, run, same, size)
      spec ended = ended + [cut]
      gather(edit findings, cut)
    } else {
      not_reproduced.push(position)
    }
  }

  put_in_order(edit findings)
  not_reproduced.sort()
  CutGroup {
    camps: group.camps,
    votes: group.votes,
    verdict: group.verdict,
    findings,
    not_reproduced,
    not_taken: group.positions.size - taken.size,
  }
}

// At most `count` of the positions, with `first` moved to the front.
fn starting_with(first: Int, positions: [Int], count: Int) -> List<Int> {
  require count >= 1

  claim if positions.count_of(first) == 1 {
    result.size == min(count, positions.size)
      and result.count_of(first) == 1
      and every position: Int { result.count_of(position) <= positions.count_of(position) }
  }

  at = positions.find(first) else panic("a group lists its example")
  var all = [first] + positions[..at] + positions[at + 1..]
  all.truncate(count)
  all
}

// Adds a cut to the finding for the input that it ended at, or else makes a new one.
fn gather<V: Key + Copy + Owned, I: Equal + Copy + Owned, O: Copy + Owned>(
  edit findings: List<Finding<V, I, O>>,
  cut: Cut<V, I, O>,
) {
  claim total(findings) == total(old findings) + 1
  claim every position: Int {
    times_found(findings, position)
      == times_found(old findings, position) + Int(position == cut.example.position)
  }

  claim every ended: List<Cut<V, I, O>> {
    if (any one in ended { identical(one, cut) })
        and (old findings).all(finding => finding.comes_from(ended)) {
      every finding in findings { finding.comes_from(ended) }
    }
  }

  // An input that was cut in place still has the room that it had, and a copy doesn't.
  Example { position, size, input, answers } = copy cut.example
  found = Finding { input, size, answers, positions: [position], is_finished: cut.is_finished }
  if findings.find_where(finding => finding.input == input) is some(at) {
    findings[at].absorb(found)
  } else {
    findings.push(found)
  }
}

fn Finding.absorb(edit self, other: Finding<V, I, O>) {
  @positions.extend(other.positions)
  if other.is_finished { @is_finished = true }

  // Equal inputs can differ in size, as 0 and -0 do when they're measured by their bits.
  if other.size < @size {
    self = Finding { ..other, positions: @positions, is_finished: @is_finished }
  }
}

fn put_in_order<V: Key + Copy + Owned, I: Copy + Owned, O: Copy + Owned>(
  edit findings: List<Finding<V, I, O>>,
) {
  claim total(findings) == total(old findings)
  claim every position: Int {
    times_found(findings, position) == times_found(old findings, position)
  }

  claim every ended: List<Cut<V, I, O>> {
    if (old findings).all(finding => finding.comes_from(ended)) {
      every finding in findings { finding.comes_from(ended) }
    }
  }

  for edit finding in findings { finding.positions.sort() }
  findings.sort_by(finding => (-finding.positions.size, finding.positions[0]))
}

// As many inputs were taken as the limit allows, starting with the example. Each of those is listed
// once, in a finding or as not reproduced, and the rest are counted as not taken.
internal spec fn CutGroup.accounts_for(self, group: Group<V, I, O>, max_inputs: Int) -> Bool {
  opaque
  if group.positions.count_of(group.smallest.position) != 1 { return true }
  taken = total(@findings) + @not_reproduced.size
  taken == min(max_inputs, group.positions.size)
    and taken + @not_taken == group.positions.size
    and @times_listed(group.smallest.position) == 1
    and every position: Int {
      @times_listed(position) <= group.positions.count_of(position)
    }
}

internal spec fn CutGroup.is_judged_like(self, group: Group<V, I, O>) -> Bool {
  @camps == group.camps and @votes == group.votes and @verdict == group.verdict
}

spec fn CutGroup.times_listed(self, position: Int) -> Int {
  times_found(@findings, position) + @not_reproduced.count_of(position)
}

spec fn total<V: Key + Copy + Owned, I: Copy + Owned, O: Copy + Owned>(
  findings: [Finding<V, I, O>],
) -> Int {
  findings.sum(finding => finding.positions.size)
}

spec fn times_found<V: Key + Copy + Owned, I: Copy + Owned, O: Copy + Owned>(
  findings: [Finding<V, I, O>],
  position: Int,
) -> Int {
  findings.sum(finding => finding.positions.count_of(position))
}

// The finding is where one of its positions' cuts ended, and none of the others ended lower.
spec fn Finding.comes_from(self, ended: [Cut<V, I, O>]) -> Bool {
  (any cut in ended {
    @positions.has(cut.example.position)
      and identical(cut.example, @example_at(cut.example.position))
  })
    and every position in @positions {
      any cut in ended {
        cut.example.position == position and @size <= cut.example.size
      }
    }
}

spec fn Finding.example_at(self, position: Int) -> Example<V, I, O> {
  Example { position, size: @size, input: @input, answers: @answers }
}

// The finding shows the group's dispute, when waivers see it at one of its positions.
internal spec fn Finding.shows<V: Key + Copy + Owned, I: Copy + Owned, O: Copy + Owned, E>(
  self,
  group: Group<V, I, O>,
  waivers: [Waiver<V, I, O>],
  run: fn(V, I) -> O fails E,
  same: pure fn(O, O) -> Bool,
  size: pure fn(I) -> Int,
) -> Bool {
  any position in @positions {
    cuts.shows(@example_at(position), group, waivers, run, same, size)
  }
}

// The finding is no larger than any input that led to it.
internal spec fn Finding.is_no_larger<V: Key + Copy + Owned, I: Copy + Owned, O: Copy + Owned, E>(
  self,
  group: Group<V, I, O>,
  fetch: fn(Int) -> I fails E,
  size: pure fn(I) -> Int,
) -> Bool {
  every position in @positions { is_at_most(@size, position, group, fetch, size) }
}

spec fn is_at_most<V: Key + Copy + Owned, I: Copy + Owned, O: Copy + Owned, E>(
  found_size: Int,
  position: Int,
  group: Group<V, I, O>,
  fetch: fn(Int) -> I fails E,
  size: pure fn(I) -> Int,
) -> Bool {
  if position == group.smallest.position { return found_size <= size(group.smallest.input) }
  fetch(position) returns input and found_size <= size(input)
}

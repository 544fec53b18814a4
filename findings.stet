// What cutting a report's disputed inputs found.

import ./ballot { Verdict }
import ./cuts { Cut }
import ./piles { Example }
import ./report { Group }
import ./summary

pub data Findings<V: Key + Copy + Owned, I: Copy + Owned, O: Copy + Owned> {
  // One for each of the report's disputes, in the same order.
  groups: List<CutGroup<V, I, O>>,
}

pub Findings<V: Shown, I: Shown, O: Shown> is Shown {
  fn text(self) -> Text {
    summary.write_findings(self, summary.literal, summary.literal)
  }
}

// The text that findings print as, for inputs or answers that need a wording of their own.
pub fn Findings.text_by<V: Key + Shown + Copy + Owned, I: Copy + Owned, O: Copy + Owned>(
  self,
  show_input: pure fn(I) -> Text,
  show_answer: pure fn(O) -> Text,
) -> Text {
  summary.write_findings(self, show_input, show_answer)
}

// Each of the group's inputs is in exactly one finding, not reproduced, or not taken.
pub data CutGroup<V: Key + Copy + Owned, I: Copy + Owned, O: Copy + Owned> {
  // These three are the report's.
  camps: List<List<V>>,
  votes: List<Int>,
  verdict: Verdict<V>,
  // Those with the most positions come first, and then those with the lowest position.
  findings: List<Finding<V, I, O>>,
  // The positions of the inputs that no longer showed the dispute, in rising order.
  not_reproduced: List<Int>,
  not_taken: Int,
}

// An input that one or more cuts ended at.
pub data Finding<V: Key + Copy + Owned, I: Copy + Owned, O: Copy + Owned> {
  input: I,
  size: Int,
  answers: Map<V, O>,
  // The positions of the inputs that led to it, in rising order.
  positions: List<Int>,
  // Whether any of those cuts ran out of proposals. If not, they all stopped at the limit.
  is_finished: Bool,
}

// Cuts the inputs at the group's first few positions, starting with its example's.
pub fn gather<V: Key + Copy + Owned, I: Equal + Copy + Owned, O: Copy + Owned, E>(
  group: Group<V, I, O>,
  max_inputs: Int,
  cut_at: fn(Int) -> Cut<V, I, O>? fails E,
) -> CutGroup<V, I, O> fails E {
  require max_inputs >= 1

  first = group.smallest.position
  taken =
    [first] + group.positions.filter(position => position != first).first_items(max_inputs - 1)
  var findings = List<Finding<V, I, O>>(), not_reproduced = List<Int>()
  for position in taken {
    if cut_at(position) is some(cut) {
      file(edit findings, cut)
    } else {
      not_reproduced.push(position)
    }
  }

  for edit finding in findings { finding.positions.sort() }
  findings.sort_by(finding => (-finding.positions.size, finding.positions[0]))
  not_reproduced.sort()
  CutGroup {
    camps: group.camps,
    votes: group.votes,
    verdict: group.verdict,
    findings,
    not_reproduced,
    not_taken: group.positions.size - taken.size,
  }
}

// Adds a cut to the finding whose input is equal to its own, or makes it a new one.
fn file<V: Key + Copy + Owned, I: Equal + Copy + Owned, O: Copy + Owned>(
  edit findings: List<Finding<V, I, O>>,
  take cut: Cut<V, I, O>,
) {
  Example { position, size, input, answers } = take cut.example
  at = findings.find_where(finding => finding.input == input) else {
    findings.push(Finding {
      input,
      size,
      answers,
      positions: [position],
      is_finished: cut.is_finished,
    })

    return
  }

  edit finding = findings[at]
  finding.positions.push(position)
  if cut.is_finished { finding.is_finished = true }

  // Equal inputs can differ in size, as 0 and -0 do when they're measured by their bits.
  if size < finding.size { finding = Finding { ..finding, input, size, answers } }
}

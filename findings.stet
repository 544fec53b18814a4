// What cutting a report's disputed inputs found.

import ./ballot { Verdict }
import ./summary

pub data Findings<V: Key + Copy + Owned, I: Copy + Owned, O: Copy + Owned> {
  // One for each of the report's disputes, in the same order.
  groups: List<CutGroup<V, I, O>>,
}

pub Findings<V: Shown, I: Shown, O: Shown> is Shown {
  fn text(self) -> Text {
    summary.write_findings(self, summary.literal, summary.literal)
  }
}

// The text that findings print as, for inputs or answers that need a wording of their own.
pub fn Findings.text_by<V: Key + Shown + Copy + Owned, I: Copy + Owned, O: Copy + Owned>(
  self,
  show_input: pure fn(I) -> Text,
  show_answer: pure fn(O) -> Text,
) -> Text {
  summary.write_findings(self, show_input, show_answer)
}

// Each of the group's inputs is in exactly one finding, not reproduced, or not taken.
pub data CutGroup<V: Key + Copy + Owned, I: Copy + Owned, O: Copy + Owned> {
  // These three are the report's.
  camps: List<List<V>>,
  votes: List<Int>,
  verdict: Verdict<V>,
  // Those with the most positions come first, and then those with the lowest position.
  findings: List<Finding<V, I, O>>,
  // The positions of the inputs that no longer showed the dispute, in rising order.
  not_reproduced: List<Int>,
  not_taken: Int,
}

// An input that one or more cuts ended at.
pub data Finding<V: Key + Copy + Owned, I: Copy + Owned, O: Copy + Owned> {
  input: I,
  size: Int,
  answers: Map<V, O>,
  // The positions of the inputs that led to it, in rising order.
  positions: List<Int>,
  // Whether any of those cuts ran out of proposals. If not, they all stopped at the limit.
  is_finished: Bool,
}

// What a run found, in terms of the caller's own versions.

import ./ballot { Verdict }
import ./panel { Panel }
import ./piles { Example, Piles }
import ./summary

pub data Report<V: Key + Copy + Owned, I: Copy + Owned, O: Copy + Owned> {
  // Each input is counted in exactly one of the three that follow.
  total: Int,
  agreed: Int,
  waived: Int,
  disputed: Int,
  // The new differences, in the order that they were first seen.
  disputes: List<Group<V, I, O>>,
  // The differences that waivers accepted, in the same kind of order.
  accepted: List<Group<V, I, O>>,
  // One for each waiver, in the order that they were given.
  waivers: List<WaiverUse>,
}

// An input counts toward every waiver that it matches, so these can add up to more than `waived`.
pub data WaiverUse { reason: Text, match_count: Int }

// The reasons of the waivers that matched nothing.
pub fn Report.unused_waivers(self) -> List<Text> {
  claim every waiver in @waivers {
    if waiver.match_count == 0 { result.has(waiver.reason) }
  }

  claim every reason in result {
    any waiver in @waivers { waiver.reason == reason and waiver.match_count == 0 }
  }

  @waivers.filter(waiver => waiver.match_count == 0).map(waiver => waiver.reason)
}

pub Report<V: Shown, I: Shown, O: Shown> is Shown {
  fn text(self) -> Text { summary.write(self, summary.literal, summary.literal) }
}

// The text that a report prints as, for inputs or answers that need a wording of their own.
pub fn Report.text_by<V: Key + Shown + Copy + Owned, I: Copy + Owned, O: Copy + Owned>(
  self,
  show_input: pure fn(I) -> Text,
  show_answer: pure fn(O) -> Text,
) -> Text {
  summary.write(self, show_input, show_answer)
}

// The three counts make up the total, and the groups hold as many inputs as the counts say.
pub spec fn Report.adds_up(self) -> Bool {
  @total == @agreed + @waived + @disputed
    and @waived == @accepted.sum(group => group.positions.size)
    and @disputed == @disputes.sum(group => group.positions.size)
}

// The inputs that split the same way.
pub data Group<V: Key + Copy + Owned, I: Copy + Owned, O: Copy + Owned> {
  // Two versions share a camp exactly when their answers are equivalent.
  camps: List<List<V>>,
  // The votes for each camp. It's empty if the verdict is :overlap, since none were counted.
  votes: List<Int>,
  verdict: Verdict<V>,
  // Where each of the group's inputs came in the run, counting from 0.
  positions: List<Int>,
  smallest: Example<V, I, O>,
}

pub fn groups_of<V: Key + Copy + Owned, I: Copy + Owned, O: Copy + Owned>(
  panel: Panel<V>,
  piles: Piles<V, I, O>,
) -> List<Group<V, I, O>> {
  claim result.sum(group => group.positions.size) == piles.input_count

  piles.by_split.map((split, pile) => {
    camps = split.camps()
    verdict = ballot.judge(panel.families, camps)
    Group {
      camps: camps.map(camp => panel.versions_at(camp)),
      votes: if verdict is :overlap {
        []
      } else {
        camps.map(camp => ballot.votes(panel.families, camp))
      },
      verdict: match verdict {
        :outliers(blamed) => :outliers(panel.versions_at(blamed))
        :tie => :tie
        :unconfirmed => :unconfirmed
        :overlap => :overlap
      },
      positions: pile.positions,
      smallest: pile.smallest,
    }
  })
}

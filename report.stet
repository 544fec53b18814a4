// What a run found, in terms of the caller's own versions.

import ./ballot { Verdict }
import ./example { Example }
import ./panel { Panel }
import ./piles { Pile, Piles }
import ./split { Camp, Split }
import ./summary

pub data Report<V: Key + Copy + Owned, I: Copy + Owned, O: Copy + Owned> {
  // Each input is counted in exactly one of the three that follow.
  total: Int,
  agreed: Int,
  waived: Int,
  disputed: Int,
  // The new differences, in the order that they were first seen.
  disputes: List<Group<V, I, O>>,
  // The differences that waivers accepted, in the same kind of order.
  accepted: List<Group<V, I, O>>,
  // One for each waiver, in the order that they were given.
  waivers: List<WaiverUse>,
}

// An input counts toward every waiver that it matches, so these can add up to more than `waived`.
pub data WaiverUse { reason: Text, match_count: Int }

// The reasons of the waivers that matched nothing.
pub fn Report.unused_waivers(self) -> List<Text> {
  claim every waiver in @waivers {
    if waiver.match_count == 0 { result.has(waiver.reason) }
  }

  claim every reason in result {
    any waiver in @waivers { waiver.reason == reason and waiver.match_count == 0 }
  }

  @waivers.filter(waiver => waiver.match_count == 0).map(waiver => waiver.reason)
}

pub Report<V: Shown, I: Shown, O: Shown> is Shown {
  fn text(self) -> Text { summary.write(self, summary.literal, summary.literal) }
}

// The text that a report prints as, for inputs or answers that need a wording of their own.
pub fn Report.text_by<V: Key + Shown + Copy + Owned, I: Copy + Owned, O: Copy + Owned>(
  self,
  show_input: pure fn(I) -> Text,
  show_answer: pure fn(O) -> Text,
) -> Text {
  summary.write(self, show_input, show_answer)
}

// The three counts make up the total, and the groups hold as many inputs as the counts say.
pub spec fn Report.adds_up(self) -> Bool {
  @total == @agreed + @waived + @disputed
    and @waived == @accepted.sum(group => group.positions.size)
    and @disputed == @disputes.sum(group => group.positions.size)
}

// There's a use of some waiver for each waived input, and no waiver has more uses than there are
// such inputs.
internal spec fn Report.accounts_for_waived(self) -> Bool {
  @waived <= @waivers.sum(waiver => waiver.match_count)
    and every waiver in @waivers { waiver.match_count <= @waived }
}

// How many times the groups list the input at this position.
internal spec fn Report.times_listed(self, position: Int) -> Int {
  @accepted.sum(group => group.positions.count_of(position))
    + @disputes.sum(group => group.positions.count_of(position))
}

// The inputs that split the same way.
pub data Group<V: Key + Copy + Owned, I: Copy + Owned, O: Copy + Owned> {
  // Two versions share a camp exactly when their answers are equivalent.
  camps: List<List<V>>,
  // The votes for each camp. It's empty if the verdict is :overlap, since none were counted.
  votes: List<Int>,
  verdict: Verdict<V>,
  // Where each of the group's inputs came in the run, counting from 0.
  positions: List<Int>,
  smallest: Example<V, I, O>,
}

// The panel's versions, in order. A report doesn't keep its panel, but a group's example has an
// answer from each of them.
internal fn Group.versions(self) -> List<V> { @smallest.answers.keys() }

pub fn groups_of<V: Key + Copy + Owned, I: Copy + Owned, O: Copy + Owned>(
  panel: Panel<V>,
  piles: Piles<V, I, O>,
) -> List<Group<V, I, O>> {
  claim result.sum(group => group.positions.size) == piles.input_count
  claim are_groups_of(result, panel, piles)
  claim every group in result { piles.has_example(group.smallest) }
  claim every group in result { group.blames_only_losers() }
  claim every position: Int {
    result.sum(group => group.positions.count_of(position)) == piles.times_listed(position)
  }

  piles.by_split.map((split, pile) => group_of(panel, split, pile))
}

fn group_of<V: Key + Copy + Owned, I: Copy + Owned, O: Copy + Owned>(
  panel: Panel<V>,
  split: Split,
  pile: Pile<V, I, O>,
) -> Group<V, I, O> {
  require split.size() == panel.versions.size

  claim result.positions == pile.positions and identical(result.smallest, pile.smallest)
  claim panel.camps_describe(split, result.camps)
  claim result.is_judged_as(panel, split.camps(), ballot.judge(panel.families, split.camps()))
  claim (result.verdict is :overlap) == not split.is_transitive()
  claim result.blames_only_losers()

  camps = split.camps()
  named = camps.map(camp => panel.versions_at(camp))
  proof naming_keeps_the_split(panel, split, camps, named)
  verdict = ballot.judge(panel.families, camps)
  Group {
    camps: named,
    votes: if verdict is :overlap {
      []
    } else {
      camps.map(camp => ballot.votes(panel.families, camp))
    },
    verdict: match verdict {
      :outliers(blamed) => :outliers(panel.versions_at(blamed))
      :tie => :tie
      :unconfirmed => :unconfirmed
      :overlap => :overlap
    },
    positions: pile.positions,
    smallest: pile.smallest,
  }
}

// There's one group for each pile, in the same order.
pub spec fn are_groups_of<V: Key + Copy + Owned, I: Copy + Owned, O: Copy + Owned>(
  groups: [Group<V, I, O>],
  panel: Panel<V>,
  piles: Piles<V, I, O>,
) -> Bool {
  opaque
  groups.size == piles.by_split.size and every at, entry in piles.by_split.entry_list() {
    group_of(panel, entry.key, entry.value) returns _
      and identical(groups[at], group_of(panel, entry.key, entry.value))
  }
}

// The group has these camps, their votes and this verdict, with versions in place of positions.
spec fn Group.is_judged_as(self, panel: Panel<V>, camps: [Camp], verdict: Verdict<Int>) -> Bool {
  has_its_verdict = match verdict {
    :outliers(blamed) => @verdict is :outliers(named) and panel.has_at(blamed, named)
    :tie => @verdict is :tie
    :unconfirmed => @verdict is :unconfirmed
    :overlap => @verdict is :overlap
  }

  has_its_verdict
    and @camps.size == camps.size
    and @votes.size == (if @verdict is :overlap { 0 } else { camps.size })
    and (every at, camp in camps { panel.has_at(camp, @camps[at]) })
    and every at, votes in @votes { votes == ballot.votes_for(panel.families, camps[at]) }
}

// If anyone is blamed, then a camp that has none of them got more votes than each of the others.
internal spec fn Group.blames_only_losers(self) -> Bool {
  :outliers(blamed) = @verdict else return true
  @votes.size == @camps.size and any winner in 0..@camps.size {
    (every version in blamed { not @camps[winner].has(version) })
      and every other in 0..@camps.size { other == winner or @votes[other] < @votes[winner] }
  }
}

proof fn naming_keeps_the_split<V: Key + Copy + Owned>(
  panel: Panel<V>,
  split: Split,
  camps: [Camp],
  named: [List<V>],
) {
  require split.size() == panel.versions.size, named.size == camps.size
  require every at, camp in camps { split.is_camp(camp) and panel.has_at(camp, named[at]) }
  require every a in 0..split.size() { split.has_allies_of(a, camps, split.size()) }

  claim panel.camps_describe(split, named)
}

// Runs several implementations on the same inputs, and sorts their disagreements by who sided with
// whom.
//
// Throughout, V is the caller's type for a version, I for an input and O for an answer.

pub module

import ./ballot
import ./panel as panels
import ./piles { Piles }
import ./report as reports
import ./split { Split }
import ./waivers as waiving { Tracked }

pub type Panel<V: Key + Copy + Owned> = panels.Panel<V>
pub type PanelError = panels.PanelError
pub type Verdict<V> = ballot.Verdict<V>
pub type Example<V: Key + Copy + Owned, I: Copy + Owned, O: Copy + Owned> = piles.Example<V, I, O>
pub type Waiver<V: Key + Copy + Owned, I: Copy + Owned, O: Copy + Owned> = waiving.Waiver<V, I, O>
pub type WaiverError = waiving.WaiverError
pub type WaiverProblem = waiving.WaiverProblem
pub type WaiverUse = reports.WaiverUse
pub type Group<V: Key + Copy + Owned, I: Copy + Owned, O: Copy + Owned> = reports.Group<V, I, O>
pub type Report<V: Key + Copy + Owned, I: Copy + Owned, O: Copy + Owned> = reports.Report<V, I, O>

// Runs every version on every input. `same` says whether two answers are equivalent, and `size`
// measures an input, so that each group's example can be its smallest.
//
// If `run` fails, so does this. To compare how the versions fail, return that as an answer.
pub fn compare<V: Key + Shown + Copy + Owned, I: Copy + Owned, O: Copy + Owned, E>(
  panel: Panel<V>,
  inputs: [I],
  run: fn(V, I) -> O fails E,
  same: pure fn(O, O) -> Bool,
  size: pure fn(I) -> Int,
  waivers: [Waiver<V, I, O>] = [],
) -> Report<V, I, O> fails E | WaiverError {
  claim if succeeds { result.total == inputs.size and result.adds_up() }

  var poll = Poll<V, I, O>.new(panel, waivers)
  for input in inputs { _ = poll.add(input, run, same, size) }

  poll.report()
}

pub type Status = agreed | waived | disputed

// A comparison that takes its inputs one at a time, for when they don't all fit in memory.
pub type Poll<V: Key + Copy + Owned, I: Copy + Owned, O: Copy + Owned> {
  panel: Panel<V>,
  waivers: List<Tracked<V, I, O>>,
  total: Int,
  agreed: Int,
  waived: Piles<V, I, O>,
  disputed: Piles<V, I, O>,
}
  claim @total == @agreed + @waived.input_count + @disputed.input_count

pub fn Poll.new<V: Key + Shown + Copy + Owned, I: Copy + Owned, O: Copy + Owned>(
  take panel: Panel<V>,
  waivers: [Waiver<V, I, O>] = [],
) -> Poll<V, I, O> fails WaiverError {
  tracked = waivers.map(waiver => Tracked<V, I, O>.new(panel, waiver))
  Poll { panel, waivers: tracked, total: 0, agreed: 0, waived: Piles.new(), disputed: Piles.new() }
}

// Runs each version once, in the panel's order, and counts the input. If `run` fails, nothing is
// counted, and the poll can still be used.
pub fn Poll.add<V: Key + Copy + Owned, I: Copy + Owned, O: Copy + Owned, E>(
  edit self,
  input: I,
  run: fn(V, I) -> O fails E,
  same: pure fn(O, O) -> Bool,
  size: pure fn(I) -> Int,
) -> Status fails E {
  claim if succeeds { @total == old @total + 1 } else { identical(self, old self) }

  answers = @panel.versions.map(version => run(version, input))
  split = Split.new(answers.size, (a, b) => same(answers[a], answers[b]))
  if split.is_unanimous() {
    @total += 1
    @agreed += 1
    return :agreed
  }

  var by_version = Map<V, O>()
  for at, answer in take answers { by_version[@panel.versions[at]] = answer }
  @add_difference(split, Example {
    position: @total,
    size: size(input),
    input,
    answers: by_version,
  })
}

fn Poll.add_difference(edit self, split: Split, take example: Example<V, I, O>) -> Status {
  claim @total == old @total + 1 and @agreed == old @agreed
  claim if (old @waivers).any(tracked => tracked.accepts(split, old example)) {
    result == :waived and identical(@disputed, old @disputed)
  } else {
    result == :disputed and identical(@waived, old @waived)
  }

  claim every at, before in old @waivers {
    @waivers[at].match_count == before.match_count + Int(before.accepts(split, old example))
  }

  claim if result == :waived {
    @waived.is_one_more_than(old @waived, split, old example)
  } else {
    @disputed.is_one_more_than(old @disputed, split, old example)
  }

  @total += 1
  if waiving.apply(edit @waivers, split, example) {
    @waived.add(split, example)
    :waived
  } else {
    @disputed.add(split, example)
    :disputed
  }
}

// Reports on the inputs so far.
pub fn Poll.report(self) -> Report<V, I, O> {
  claim result.total == @total and result.adds_up()
  claim result.waivers.size == @waivers.size and every at, tracked in @waivers {
    result.waivers[at].reason == tracked.waiver.reason
      and result.waivers[at].match_count == tracked.match_count
  }

  Report {
    total: @total,
    agreed: @agreed,
    waived: @waived.input_count,
    disputed: @disputed.input_count,
    disputes: reports.groups_of(@panel, @disputed),
    accepted: reports.groups_of(@panel, @waived),
    waivers: @waivers.map(tracked => WaiverUse {
      reason: tracked.waiver.reason,
      match_count: tracked.match_count,
    }),
  }
}

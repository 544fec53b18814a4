// Takes inputs one at a time, and counts each as agreed, waived or disputed. `compare` is a loop
// around this.

import ./example { Example }
import ./panel { Panel }
import ./piles { Piles }
import ./report as reports { Report, WaiverUse }
import ./split { Split }
import ./waivers as waiving { Tracked, Waiver, WaiverError }

pub type Status = agreed | waived | disputed

// A comparison that takes its inputs one at a time, for when they don't all fit in memory. Its
// fields can be read inside the package, since `compare`'s proof needs them.
pub type Poll<V: Key + Copy + Owned, I: Copy + Owned, O: Copy + Owned> {
  internal readonly panel: Panel<V>,
  internal readonly waivers: List<Tracked<V, I, O>>,
  internal readonly total: Int,
  internal readonly agreed: Int,
  internal readonly waived: Piles<V, I, O>,
  internal readonly disputed: Piles<V, I, O>,
}
  claim @agreed >= 0 and @total == @agreed + @waived.input_count + @disputed.input_count
  claim @waived.input_count <= @waivers.sum(tracked => tracked.match_count)
  claim every tracked in @waivers { tracked.match_count <= @waived.input_count }
  claim every position: Int {
    @waived.times_listed(position) + @disputed.times_listed(position) <= Int(0 <= position < @total)
  }

pub fn Poll.new<V: Key + Shown + Copy + Owned, I: Copy + Owned, O: Copy + Owned>(
  take panel: Panel<V>,
  waivers: [Waiver<V, I, O>] = [],
) -> Poll<V, I, O> fails WaiverError {
  claim succeeds == every waiver in waivers { waiving.are_valid_camps(old panel, waiver.camps) }
  claim if succeeds {
    identical(result.panel, old panel)
      and result.total == 0
      and result.waived.by_split.is_empty()
      and result.disputed.by_split.is_empty()
  }

  // Every waiver is kept, and none has been used yet.
  claim if succeeds {
    result.waivers.size == waivers.size and every at, kept in result.waivers {
      kept.stands_for(waivers[at], result.panel) and kept.match_count == 0
    }
  }

  tracked = waivers.map(waiver => Tracked<V, I, O>.new(panel, waiver))
  Poll { panel, waivers: tracked, total: 0, agreed: 0, waived: Piles.new(), disputed: Piles.new() }
}

// Runs each version once, in the panel's order, and counts the input. If `run` fails, nothing is
// counted, and the poll can still be used. That input takes no position, so a caller who skips it
// has to keep track of which input has each one.
pub fn Poll.add<V: Key + Copy + Owned, I: Copy + Owned, O: Copy + Owned, E>(
  edit self,
  input: I,
  run: fn(V, I) -> O fails E,
  same: pure fn(O, O) -> Bool,
  size: pure fn(I) -> Int,
) -> Status fails E {
  claim if succeeds { @total == old @total + 1 } else { identical(self, old self) }

  // The status names the one count that went up.
  claim if succeeds {
    @agreed == old @agreed + Int(result == :agreed)
      and @waived.input_count == old @waived.input_count + Int(result == :waived)
      and @disputed.input_count == old @disputed.input_count + Int(result == :disputed)
  }

  claim succeeds == every version in @panel.versions { run(version, input) succeeds }

  // An input is agreed exactly when every two of its answers are equivalent, both ways round.
  claim if succeeds { (result == :agreed) == is_agreed(@panel, input, run, same) }

  claim if succeeds {
    @has_taken(old self, input, @panel.answers_to(input, run), same, size, result)
  }

  claim every kept: Example<V, I, O> {
    if @has_example(kept) and not (old self).has_example(kept) {
      kept.position == old @total and identical(kept.input, input) and kept.size == size(input)
    }
  }

  answers = @panel.answers_to(input, run)
  split = Split.by_answers(answers, same)
  if split.is_unanimous() {
    @total += 1
    @agreed += 1
    return :agreed
  }

  @add_difference(split, Example {
    position: @total,
    size: size(input),
    input,
    answers: @panel.by_version(answers),
  })
}

fn Poll.add_difference(edit self, split: Split, take example: Example<V, I, O>) -> Status {
  require example.position == @total

  claim @total == old @total + 1 and @agreed == old @agreed
  claim @has_filed(old self, split, result, old example)

  @total += 1
  if waiving.apply(edit @waivers, split, example) {
    @waived.add(split, example)
    :waived
  } else {
    @disputed.add(split, example)
    :disputed
  }
}

// Reports on the inputs so far.
pub fn Poll.report(self) -> Report<V, I, O> {
  claim result.total == @total and result.adds_up()
  claim result.agreed == @agreed and result.waived == @waived.input_count
  claim every position: Int { result.times_listed(position) <= Int(0 <= position < @total) }
  claim every group in result.disputes + result.accepted { @has_example(group.smallest) }
  claim result.accounts_for_waived()
  claim every group in result.disputes + result.accepted { group.blames_only_losers() }
  claim reports.are_groups_of(result.disputes, @panel, @disputed)
  claim reports.are_groups_of(result.accepted, @panel, @waived)
  claim result.waivers.size == @waivers.size and every at, tracked in @waivers {
    result.waivers[at].reason == tracked.waiver.reason
      and result.waivers[at].match_count == tracked.match_count
  }

  Report {
    total: @total,
    agreed: @agreed,
    waived: @waived.input_count,
    disputed: @disputed.input_count,
    disputes: reports.groups_of(@panel, @disputed),
    accepted: reports.groups_of(@panel, @waived),
    waivers: @waivers.map(tracked => WaiverUse {
      reason: tracked.waiver.reason,
      match_count: tracked.match_count,
    }),
  }
}

// The claims are written in terms of these definitions.

// Every two of the input's answers are equivalent, both ways round.
pub spec fn is_agreed<V: Key + Copy + Owned, I, O: Owned, E>(
  panel: Panel<V>,
  input: I,
  run: fn(V, I) -> O fails E,
  same: pure fn(O, O) -> Bool,
) -> Bool {
  every a in panel.versions {
    every b in panel.versions {
      a == b or (same(run(a, input), run(b, input)) catch _ { false })
    }
  }
}

internal spec fn Poll.has_example(self, example: Example<V, I, O>) -> Bool {
  @waived.has_example(example) or @disputed.has_example(example)
}

// An agreed input leaves nothing behind but its count. Any other is filed under the split of its
// answers, with the next position.
spec fn Poll.has_taken(
  self,
  earlier: Poll<V, I, O>,
  input: I,
  answers: List<O>,
  same: pure fn(O, O) -> Bool,
  size: pure fn(I) -> Int,
  status: Status,
) -> Bool {
  opaque
  if status == :agreed {
    return identical(self, Poll { ..earlier, total: @total, agreed: @agreed })
  }

  @has_filed(earlier, Split.by_answers(answers, same), status, Example {
    position: earlier.total,
    size: size(input),
    input,
    answers: @panel.by_version(answers),
  })
}

// The difference was waived if any waiver accepts it, and each of those has been credited. It has
// joined the piles for its status, and the others haven't changed.
spec fn Poll.has_filed(
  self,
  earlier: Poll<V, I, O>,
  split: Split,
  status: Status,
  example: Example<V, I, O>,
) -> Bool {
  is_in_its_pile = if earlier.waivers.any(tracked => tracked.accepts(split, example)) {
    status == :waived
      and @waived.is_one_more_than(earlier.waived, split, example)
      and identical(@disputed, earlier.disputed)
  } else {
    status == :disputed
      and @disputed.is_one_more_than(earlier.disputed, split, example)
      and identical(@waived, earlier.waived)
  }

  is_in_its_pile
    and identical(@panel, earlier.panel)
    and waiving.are_credited(@waivers, earlier.waivers, split, example)
}

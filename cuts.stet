// Does the cutting. Each input that's taken from a group is cut down for as long as a simpler one
// shows the same dispute, and the cuts that end at equal inputs are gathered into one finding.

import ./cut_specs { position_count, times_found }
import ./example { Example }
import ./findings { CutGroup, Finding }
import ./pattern { Pattern }
import ./report { Group }
import ./split { Split }
import ./waivers { Waiver }

// Cuts the group's example, and then its other inputs by position.
pub fn cut_group<V: Key + Copy + Owned, I: Equal + Copy + Owned, O: Copy + Owned, P: Iterator of I, E>(
  group: Group<V, I, O>,
  waivers: [Waiver<V, I, O>],
  run: fn(V, I) -> O fails E,
  same: pure fn(O, O) -> Bool,
  size: pure fn(I) -> Int,
  propose: fn(I) -> P,
  fetch: fn(Int) -> I fails E,
  max_inputs: Int,
  max_tries: Int,
) -> CutGroup<V, I, O> fails E | P.Failure {
  require max_inputs >= 1

  claim if succeeds { cut_specs.accounts_for(result, group, max_inputs) }
  claim if succeeds { cut_specs.is_judged_like(result, group) }

  claim if succeeds {
    every finding in result.findings {
      cut_specs.finding_shows_dispute(finding, group, waivers, run, same, size)
    }
  }

  claim if succeeds {
    every finding in result.findings { cut_specs.is_no_larger(finding, group, fetch, size) }
  }

  dispute = Dispute.new(group, waivers)
  taken = starting_with(group.smallest.position, group.positions, max_inputs)
  var findings = List<Finding<V, I, O>>(), not_reproduced = List<Int>()

  // Only the proof lists every cut. The code keeps the findings alone, since the cuts may not fit
  // in memory together.
  spec var ended = List<Cut<V, I, O>>()
  for at, position in taken {
    invariant every cut in ended {
      cut_specs.example_shows_dispute(cut.example, group, waivers, run, same, size)
    }

    invariant every cut in ended {
      cut_specs.is_within_size_at(cut.example.size, cut.example.position, group, fetch, size)
    }

    invariant every finding in findings { comes_from(finding, ended) }
    invariant position_count(findings) + not_reproduced.size == at
    invariant every other: Int {
      times_found(findings, other) + not_reproduced.count_of(other) == taken[..at].count_of(other)
    }

    input = if position == group.smallest.position { group.smallest.input } else { fetch(position) }
    if dispute.cut(input, position, run, same, size, propose, max_tries) is some(cut) {
      prove cut_specs.example_shows_dispute(cut.example, group, waivers, run, same, size)
      spec ended = ended + [cut]
      gather(edit findings, cut)
    } else {
      not_reproduced.push(position)
    }
  }

  put_in_order(edit findings)
  not_reproduced.sort()
  CutGroup {
    camps: group.camps,
    votes: group.votes,
    verdict: group.verdict,
    findings,
    not_reproduced,
    not_taken: group.positions.size - taken.size,
  }
}

// At most `count` of the positions, with `first` moved to the front.
fn starting_with(first: Int, positions: [Int], count: Int) -> List<Int> {
  require count >= 1

  claim if positions.count_of(first) == 1 {
    result.size == min(count, positions.size)
      and result.count_of(first) == 1
      and every position: Int { result.count_of(position) <= positions.count_of(position) }
  }

  at = positions.find(first) else panic("a group lists its example")
  var all = [first] + positions[..at] + positions[at + 1..]
  all.truncate(count)
  all
}

// What an input has to do to show a group's dispute: split this way, and pass none of these
// waivers' tests.
type Dispute<V: Key + Copy + Owned, I: Copy + Owned, O: Copy + Owned> {
  versions: List<V>,
  split: Split,
  waivers: List<Waiver<V, I, O>>,
}

// Where one input's cut ended. The example has the position of the input that it came from.
data Cut<V: Key + Copy + Owned, I: Copy + Owned, O: Copy + Owned> {
  example: Example<V, I, O>,
  is_finished: Bool,
}

fn Dispute.new(group: Group<V, I, O>, waivers: [Waiver<V, I, O>]) -> Dispute<V, I, O> {
  claim result.stands_for(group, waivers)

  versions = group.versions()
  split = Split.by_camps(versions, group.camps)
  relevant = waivers.filter(waiver => Pattern.new(versions, waiver.camps).fits(split))
  Dispute { versions, split, waivers: relevant }
}

// Returns none if the input no longer shows the dispute.
fn Dispute.cut<V: Key + Copy + Owned, I: Copy + Owned, O: Copy + Owned, P: Iterator of I, E>(
  self,
  take input: I,
  position: Int,
  run: fn(V, I) -> O fails E,
  same: pure fn(O, O) -> Bool,
  size: pure fn(I) -> Int,
  propose: fn(I) -> P,
  max_tries: Int,
) -> Cut<V, I, O>? fails E | P.Failure {
  claim if succeeds and result is some(cut) {
    @is_met_by(cut.example, run, same, size)
      and cut.example.position == position
      and cut.example.size <= size(old input)
  }

  var best = try @run_and_check(input, position, run, same, size)
  var proposals = propose(best.input), tries = 0
  while proposals.next() is some(proposal) {
    if size(proposal) >= best.size { continue }
    if tries >= max_tries { return Cut { example: best, is_finished: false } }
    tries += 1
    best = @run_and_check(proposal, position, run, same, size) else continue
    proposals = propose(best.input)
  }

  Cut { example: best, is_finished: true }
}

// Runs each version once, and returns none unless the input shows the dispute.
fn Dispute.run_and_check<V: Key + Copy + Owned, I: Copy + Owned, O: Copy + Owned, E>(
  self,
  take input: I,
  position: Int,
  run: fn(V, I) -> O fails E,
  same: pure fn(O, O) -> Bool,
  size: pure fn(I) -> Int,
) -> Example<V, I, O>? fails E {
  claim if succeeds and result is some(example) {
    @is_met_by(example, run, same, size)
      and example.position == position
      and example.size == size(old input)
  }

  answers = Map.of(@versions, version => (version, run(version, input)))
  if Split.by_answers(@versions.map(version => answers[version]), same) != @split { return none }
  example = Example { position, size: size(input), input, answers }
  if @waivers.any(waiver => waiver.covers(example)) { none } else { example }
}

// Adds a cut to the finding for the input that it ended at, or else makes a new one.
fn gather<V: Key + Copy + Owned, I: Equal + Copy + Owned, O: Copy + Owned>(
  edit findings: List<Finding<V, I, O>>,
  cut: Cut<V, I, O>,
) {
  claim position_count(findings) == position_count(old findings) + 1
  claim every position: Int {
    times_found(findings, position)
      == times_found(old findings, position) + Int(position == cut.example.position)
  }

  // Each finding still comes from the cuts that have ended. Only `cut_group`'s proof has a list of
  // those, so it can't be an argument. This holds for every list, and so for that one.
  claim every ended: List<Cut<V, I, O>> {
    if (any one in ended { identical(one, cut) })
        and (old findings).all(finding => comes_from(finding, ended)) {
      every finding in findings { comes_from(finding, ended) }
    }
  }

  // An input that was cut in place still has the room that it had, and a copy doesn't.
  Example { position, size, input, answers } = copy cut.example
  found = Finding { input, size, answers, positions: [position], is_finished: cut.is_finished }
  if findings.find_where(finding => finding.input == input) is some(at) {
    absorb(edit findings[at], found)
  } else {
    findings.push(found)
  }
}

fn absorb<V: Key + Copy + Owned, I: Copy + Owned, O: Copy + Owned>(
  edit finding: Finding<V, I, O>,
  other: Finding<V, I, O>,
) {
  finding.positions.extend(other.positions)
  if other.is_finished { finding.is_finished = true }

  // Equal inputs can differ in size, as 0 and -0 do when they're measured by their bits.
  if other.size < finding.size {
    finding = Finding { ..other, positions: finding.positions, is_finished: finding.is_finished }
  }
}

fn put_in_order<V: Key + Copy + Owned, I: Copy + Owned, O: Copy + Owned>(
  edit findings: List<Finding<V, I, O>>,
) {
  claim position_count(findings) == position_count(old findings)
  claim every position: Int {
    times_found(findings, position) == times_found(old findings, position)
  }

  // Sorting doesn't change which cuts a finding comes from. As in `gather`, this is claimed for
  // every list because only `cut_group`'s proof has the real one.
  claim every ended: List<Cut<V, I, O>> {
    if (old findings).all(finding => comes_from(finding, ended)) {
      every finding in findings { comes_from(finding, ended) }
    }
  }

  for edit finding in findings { finding.positions.sort() }
  findings.sort_by(finding => (-finding.positions.size, finding.positions[0]))
}

// These definitions link the steps above. Those for what cutting promises are in cut_specs.stet.

// The dispute has the group's split, every waiver for that split, and no other.
spec fn Dispute.stands_for(self, group: Group<V, I, O>, waivers: [Waiver<V, I, O>]) -> Bool {
  @versions == cut_specs.voters(group)
    and @split.is_named_by(@versions, group.camps)
    and (every kept in @waivers { pattern.split_fits(@split, @versions, kept.camps) })
    and every waiver in waivers {
      if pattern.split_fits(@split, @versions, waiver.camps) {
        any kept in @waivers { identical(kept, waiver) }
      }
    }
}

// The example has real answers, which split this way, and none of these waivers covers it.
spec fn Dispute.is_met_by<V: Key + Copy + Owned, I: Copy + Owned, O: Copy + Owned, E>(
  self,
  example: Example<V, I, O>,
  run: fn(V, I) -> O fails E,
  same: pure fn(O, O) -> Bool,
  size: pure fn(I) -> Int,
) -> Bool {
  opaque
  cut_specs.is_real(example, @versions, run, size)
    and @split.size() == @versions.size
    and (every a, one in @versions {
      every b, other in @versions {
        @split.agree(a, b) == (a == b or cut_specs.answers_match(example, one, other, same))
      }
    })
    and every waiver in @waivers { not waiver.covers(example) }
}

// The finding is where one of its positions' cuts ended, and none of the others ended lower.
spec fn comes_from<V: Key + Copy + Owned, I: Copy + Owned, O: Copy + Owned>(
  finding: Finding<V, I, O>,
  ended: [Cut<V, I, O>],
) -> Bool {
  (any cut in ended {
    finding.positions.has(cut.example.position)
      and identical(cut.example, cut_specs.example_at(finding, cut.example.position))
  })
    and every position in finding.positions {
      any cut in ended {
        cut.example.position == position and finding.size <= cut.example.size
      }
    }
}

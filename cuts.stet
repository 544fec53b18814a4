// Cuts one disputed input down, for as long as a simpler one shows the same dispute.

import ./example { Example }
import ./pattern { Pattern }
import ./report { Group }
import ./split { Split }
import ./waivers { Waiver }

// What an input has to do to show a group's dispute: split this way, and pass none of these
// waivers' tests.
pub type Dispute<V: Key + Copy + Owned, I: Copy + Owned, O: Copy + Owned> {
  versions: List<V>,
  split: Split,
  waivers: List<Waiver<V, I, O>>,
}

// Where one input's cut ended. The example has the position of the input that it came from.
pub data Cut<V: Key + Copy + Owned, I: Copy + Owned, O: Copy + Owned> {
  example: Example<V, I, O>,
  is_finished: Bool,
}

pub fn Dispute.new(group: Group<V, I, O>, waivers: [Waiver<V, I, O>]) -> Dispute<V, I, O> {
  claim result.stands_for(group, waivers)

  versions = group.versions()
  split = Split.by_camps(versions, group.camps)
  relevant = waivers.filter(waiver => Pattern.new(versions, waiver.camps).fits(split))
  Dispute { versions, split, waivers: relevant }
}

// Returns none if the input no longer shows the dispute.
pub fn Dispute.cut<V: Key + Copy + Owned, I: Copy + Owned, O: Copy + Owned, P: Iterator of I, E>(
  self,
  take input: I,
  position: Int,
  run: fn(V, I) -> O fails E,
  same: pure fn(O, O) -> Bool,
  size: pure fn(I) -> Int,
  propose: fn(I) -> P,
  max_tries: Int,
) -> Cut<V, I, O>? fails E | P.Failure {
  claim if succeeds and result is some(cut) {
    @is_shown_by(cut.example, run, same, size)
      and cut.example.position == position
      and cut.example.size <= size(old input)
  }

  var best = try @shown_by(input, position, run, same, size)
  var proposals = propose(best.input), tries = 0
  while proposals.next() is some(proposal) {
    if size(proposal) >= best.size { continue }
    if tries >= max_tries { return Cut { example: best, is_finished: false } }
    tries += 1
    best = @shown_by(proposal, position, run, same, size) else continue
    proposals = propose(best.input)
  }

  Cut { example: best, is_finished: true }
}

// Runs each version once, and returns none unless the input shows the dispute.
fn Dispute.shown_by<V: Key + Copy + Owned, I: Copy + Owned, O: Copy + Owned, E>(
  self,
  take input: I,
  position: Int,
  run: fn(V, I) -> O fails E,
  same: pure fn(O, O) -> Bool,
  size: pure fn(I) -> Int,
) -> Example<V, I, O>? fails E {
  claim if succeeds and result is some(example) {
    @is_shown_by(example, run, same, size)
      and example.position == position
      and example.size == size(old input)
  }

  answers = Map.of(@versions, version => (version, run(version, input)))
  if Split.by_answers(@versions.map(version => answers[version]), same) != @split { return none }
  example = Example { position, size: size(input), input, answers }
  if @waivers.any(waiver => waiver.covers(example)) { none } else { example }
}

// The example's answers split exactly as the group's do, and no waiver matches it.
pub spec fn shows<V: Key + Copy + Owned, I: Copy + Owned, O: Copy + Owned, E>(
  example: Example<V, I, O>,
  group: Group<V, I, O>,
  waivers: [Waiver<V, I, O>],
  run: fn(V, I) -> O fails E,
  same: pure fn(O, O) -> Bool,
  size: pure fn(I) -> Int,
) -> Bool {
  opaque
  versions = group.smallest.answers.keys()
  is_real(example, versions, run, size)
    and splits_into(example, versions, group.camps, same)
    and every waiver in waivers {
      not (follows(example, versions, waiver.camps, same) and waiver.covers(example))
    }
}

// The example has its input's size, and each version's answer for it.
spec fn is_real<V: Key + Copy + Owned, I: Copy + Owned, O: Copy + Owned, E>(
  example: Example<V, I, O>,
  versions: [V],
  run: fn(V, I) -> O fails E,
  size: pure fn(I) -> Int,
) -> Bool {
  example.size == size(example.input) and every version in versions {
    run(version, example.input) returns answer
      and identical(example.answers.get(version), some(answer))
  }
}

spec fn splits_into<V: Key + Copy + Owned, I: Copy + Owned, O: Copy + Owned>(
  example: Example<V, I, O>,
  versions: [V],
  camps: [List<V>],
  same: pure fn(O, O) -> Bool,
) -> Bool {
  every a, one in versions {
    every b, other in versions {
      a == b
        or agree(example, one, other, same)
          == any camp in camps { camp.has(one) and camp.has(other) }
    }
  }
}

// The same, but only among the versions that the camps name. Each of the others sides with one of
// those.
spec fn follows<V: Key + Copy + Owned, I: Copy + Owned, O: Copy + Owned>(
  example: Example<V, I, O>,
  versions: [V],
  camps: [List<V>],
  same: pure fn(O, O) -> Bool,
) -> Bool {
  every a, one in versions {
    if pattern.names(camps, one) {
      every b, other in versions {
        if a != b and pattern.names(camps, other) {
          agree(example, one, other, same)
            == any camp in camps { camp.has(one) and camp.has(other) }
        }
      }
    } else {
      any b, other in versions {
        pattern.names(camps, other)
          and agree(example, one, other, same)
          and every c, third in versions {
            c == a
              or c == b
              or agree(example, one, third, same) == agree(example, other, third, same)
          }
      }
    }
  }
}

spec fn agree<V: Key + Copy + Owned, I: Copy + Owned, O: Copy + Owned>(
  example: Example<V, I, O>,
  one: V,
  other: V,
  same: pure fn(O, O) -> Bool,
) -> Bool {
  example.answers.get(one) is some(x)
    and example.answers.get(other) is some(y)
    and same(x, y)
    and same(y, x)
}

// The dispute has the group's split, every waiver for that split, and no other.
pub spec fn Dispute.stands_for(self, group: Group<V, I, O>, waivers: [Waiver<V, I, O>]) -> Bool {
  @versions == group.smallest.answers.keys()
    and @split.is_named_by(@versions, group.camps)
    and (every kept in @waivers { pattern.follows(@split, @versions, kept.camps) })
    and every waiver in waivers {
      if pattern.follows(@split, @versions, waiver.camps) {
        any kept in @waivers { identical(kept, waiver) }
      }
    }
}

pub spec fn Dispute.is_shown_by<V: Key + Copy + Owned, I: Copy + Owned, O: Copy + Owned, E>(
  self,
  example: Example<V, I, O>,
  run: fn(V, I) -> O fails E,
  same: pure fn(O, O) -> Bool,
  size: pure fn(I) -> Int,
) -> Bool {
  opaque
  is_real(example, @versions, run, size)
    and @split.size() == @versions.size
    and (every a, one in @versions {
      every b, other in @versions {
        @split.agree(a, b) == (a == b or agree(example, one, other, same))
      }
    })
    and every waiver in @waivers { not waiver.covers(example) }
}

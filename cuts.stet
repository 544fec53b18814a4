// Cuts one disputed input down, for as long as a simpler one shows the same dispute.

import ./piles { Example }
import ./report { Group }
import ./split { Split }
import ./waivers { Waiver }

// What an input has to do to show a group's dispute: split this way, and pass none of these
// waivers' tests.
pub type Dispute<V: Key + Copy + Owned, I: Copy + Owned, O: Copy + Owned> {
  versions: List<V>,
  split: Split,
  waivers: List<Waiver<V, I, O>>,
}

// Where one input's cut ended. The example has the position of the input that it came from.
pub data Cut<V: Key + Copy + Owned, I: Copy + Owned, O: Copy + Owned> {
  example: Example<V, I, O>,
  is_finished: Bool,
}

pub fn Dispute.new(group: Group<V, I, O>, waivers: [Waiver<V, I, O>]) -> Dispute<V, I, O> {
  // An example has an answer from each version, in the panel's order.
  versions = group.smallest.answers.keys()
  split = Split.by_camps(versions, group.camps)
  relevant = waivers.filter(waiver => Split.by_camps(versions, waiver.camps) == split)
  Dispute { versions, split, waivers: relevant }
}

// Returns none if the input no longer shows the dispute.
pub fn Dispute.cut<V: Key + Copy + Owned, I: Copy + Owned, O: Copy + Owned, P: Iterator of I, E>(
  self,
  take input: I,
  position: Int,
  run: fn(V, I) -> O fails E,
  same: pure fn(O, O) -> Bool,
  size: pure fn(I) -> Int,
  propose: fn(I) -> P,
  max_tries: Int,
) -> Cut<V, I, O>? fails E | P.Failure {
  var best = try @shown_by(input, position, run, same, size)
  var proposals = propose(best.input), tries = 0
  while proposals.next() is some(proposal) {
    if size(proposal) >= best.size { continue }
    if tries >= max_tries { return Cut { example: best, is_finished: false } }
    tries += 1
    best = @shown_by(proposal, position, run, same, size) else continue
    proposals = propose(best.input)
  }

  Cut { example: best, is_finished: true }
}

// Runs each version once, and returns none unless the input shows the dispute.
fn Dispute.shown_by<V: Key + Copy + Owned, I: Copy + Owned, O: Copy + Owned, E>(
  self,
  take input: I,
  position: Int,
  run: fn(V, I) -> O fails E,
  same: pure fn(O, O) -> Bool,
  size: pure fn(I) -> Int,
) -> Example<V, I, O>? fails E {
  answers = Map.of(@versions, version => (version, run(version, input)))
  if Split.by_answers(answers.values(), same) != @split { return none }
  example = Example { position, size: size(input), input, answers }
  if @waivers.any(waiver => waiver.covers(example)) { none } else { example }
}

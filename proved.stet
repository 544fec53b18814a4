// Laws about the harm that must never happen. This file is only here for its proofs.

import ./ballot
import ./pattern { Pattern }
import ./split { Camp, Split }
import ./vote { CutError, Example, Findings, Panel, Report, Waiver, WaiverError }

// However many relatives give an answer, they add up to no more than one vote.
pub proof fn relatives_have_one_vote(families: [Int], camp: Camp) {
  require ballot.is_one_family(families, camp)

  claim ballot.votes(families, camp) <= 1

  at_most_one_voter(families, camp, families.size)
}

proof fn at_most_one_voter(families: [Int], camp: [Int], end: Int) {
  require ballot.is_one_family(families, camp), 0 <= end <= families.size

  claim range_list(0, end).count(version => ballot.casts_vote(families, version, camp)) <= 1

  if end > 0 {
    at_most_one_voter(families, camp, end - 1)
    prove every version in 0..end {
      if ballot.casts_vote(families, version, camp) {
        any member in camp { families.get(member) == families[version] }
      }
    }
  }
}

// Nor can a divided family vote on both sides.
pub proof fn no_family_votes_twice(families: [Int], family: Int, one: Camp, other: Camp) {
  require every version in one { not other.has(version) }

  claim not (ballot.has_most_of(families, family, one)
    and ballot.has_most_of(families, family, other))
}

pub proof fn a_tie_blames_nobody(families: [Int], camps: [Camp], one: Int, other: Int) {
  require every camp in camps {
    every version in camp { 0 <= version < families.size }
  }

  require 0 <= one < other < camps.size
  require every camp in camps {
    ballot.votes_for(families, camp) <= ballot.votes_for(families, camps[one])
  }

  require ballot.votes_for(families, camps[one]) == ballot.votes_for(families, camps[other])

  claim ballot.judge(families, camps) is not :outliers(_)
}

// Groups and waivers compare splits with ==, so nothing but who agrees may tell two apart.
pub proof fn a_split_is_only_who_agrees(one: Split, other: Split) {
  require one.size() == other.size()

  claim (one == other) == every a in 0..one.size() {
    every b in 0..one.size() { one.agree(a, b) == other.agree(a, b) }
  }
}

// A waiver that names every version matches its own split of the whole panel, and no other.
pub proof fn naming_all_matches_one_split(versions: [Int], camps: [List<Int>], split: Split) {
  require every version in versions { pattern.names(camps, version) }

  claim if Pattern.new(versions, camps) returns waived
      and Split.by_camps(versions, camps) returns whole {
    waived.fits(split) == (split == whole)
  }
}

// Whoever is left out, a waiver can't hide a difference between two versions in one of its camps.
pub proof fn a_waiver_hides_no_rift(
  versions: [Int],
  camps: [List<Int>],
  split: Split,
  a: Int,
  b: Int,
) {
  require split.size() == versions.size, 0 <= a < versions.size, 0 <= b < versions.size
  require any camp in camps { camp.has(versions[a]) and camp.has(versions[b]) }
  require not split.agree(a, b)

  claim if Pattern.new(versions, camps) returns waived { not waived.fits(split) }
}

// Any two versions that differ on a waived input, named or not, match two that the waiver keeps
// apart. So there's no difference on the panel but the one that was accepted.
pub proof fn a_waiver_hides_no_other_difference(
  versions: [Int],
  camps: [List<Int>],
  split: Split,
  a: Int,
  b: Int,
) {
  require split.size() == versions.size, 0 <= a < versions.size, 0 <= b < versions.size
  require not split.agree(a, b)

  claim if Pattern.new(versions, camps) returns waived and waived.fits(split) {
    any x, one in versions {
      any y, other in versions {
        split.agree(a, x)
          and split.agree(b, y)
          and pattern.names(camps, one)
          and pattern.names(camps, other)
          and every camp in camps { not (camp.has(one) and camp.has(other)) }
      }
    }
  }
}

// Generic code is only proved for the functions that it's given, and the demo's are too well
// behaved: its `same` is ==, and its `run` never fails. These look their results up in their
// arguments, so that the proofs have to hold for any answers, failures, sizes and matches.

// A version that has no answer here fails. Waivers are known by their positions.
pub data AnyInput { answers: Map<Int, Int>, size: Int, covered_by: Set<Int> }
pub data NoResult {}

fn is_covered(example: Example<Int, AnyInput, Int>, waiver: Int) -> Bool {
  example.input.covered_by.has(waiver)
}

pub fn compare_anything(
  panel: Panel<Int>,
  inputs: [AnyInput],
  matches: Set<(Int, Int)>,
  waivers: [(Text, List<List<Int>>)],
) -> Report<Int, AnyInput, Int> fails NoResult | WaiverError {
  vote.compare(
    panel,
    inputs,
    run: (version, input) => input.answers.get(version) else fail NoResult {},
    same: (a, b) => matches.has((a, b)),
    size: input => input.size,
    waivers: List.filled_by(waivers.size, at => Waiver<Int, AnyInput, Int> {
      reason: waivers[at].0,
      camps: waivers[at].1,
      covers: is_covered(_, at),
    }),
  )
}

// Each input's proposals are listed beside it, and a position that isn't in `stored` can't be
// fetched.
pub fn cut_anything(
  report: Report<Int, AnyInput, Int>,
  matches: Set<(Int, Int)>,
  waivers: [Waiver<Int, AnyInput, Int>],
  proposals: [(AnyInput, List<AnyInput>)],
  stored: Map<Int, AnyInput>,
  inputs_per_group: Int,
  tries_per_input: Int,
) -> Findings<Int, AnyInput, Int> fails NoResult | CutError {
  vote.cut(
    report,
    run: (version, input) => input.answers.get(version) else fail NoResult {},
    same: (a, b) => matches.has((a, b)),
    size: input => input.size,
    propose: input => vote.in_order(proposals.first_where(pair => pair.0 == input)?.1 else []),
    fetch: position => stored.get(position) else fail NoResult {},
    inputs_per_group: inputs_per_group,
    tries_per_input: tries_per_input,
    waivers: waivers,
  )
}

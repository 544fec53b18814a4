// The definitions that cutting's claims are written in. They call none of its code.

import ./example { Example }
import ./findings { CutGroup, Finding }
import ./pattern
import ./report { Group, Report }
import ./waivers as waiving { Waiver }

// The versions that a group's inputs were put to. This stays apart from `Group.versions`, so that
// one slip can't change both the code and its claims.
pub spec fn voters<V: Key + Copy + Owned, I: Copy + Owned, O: Copy + Owned>(
  group: Group<V, I, O>,
) -> List<V> {
  group.smallest.answers.keys()
}

// The camps keep no two versions apart, or there's something to cut and they name an unknown one.
pub spec fn is_refused_for<V: Key + Copy + Owned, I: Copy + Owned, O: Copy + Owned>(
  report: Report<V, I, O>,
  camps: [List<V>],
) -> Bool {
  not waiving.has_two_apart(camps)
    or (report.disputes.size > 0 and not waiving.names_only(voters(report.disputes[0]), camps))
}

// As many inputs were taken as the limit allows, starting with the example. Each of those is listed
// once, in a finding or as not reproduced, and the rest are counted as not taken.
pub spec fn accounts_for<V: Key + Copy + Owned, I: Copy + Owned, O: Copy + Owned>(
  cut: CutGroup<V, I, O>,
  group: Group<V, I, O>,
  max_inputs: Int,
) -> Bool {
  opaque

  // A comparison's group always lists its example once. But a caller can build or edit a Group, and
  // nothing is promised of one that doesn't: cutting panics, or may take the example twice.
  if group.positions.count_of(group.smallest.position) != 1 { return true }
  taken = position_count(cut.findings) + cut.not_reproduced.size
  taken == min(max_inputs, group.positions.size)
    and taken + cut.not_taken == group.positions.size
    and times_listed(cut, group.smallest.position) == 1
    and every position: Int {
      times_listed(cut, position) <= group.positions.count_of(position)
    }
}

pub spec fn is_judged_like<V: Key + Copy + Owned, I: Copy + Owned, O: Copy + Owned>(
  cut: CutGroup<V, I, O>,
  group: Group<V, I, O>,
) -> Bool {
  cut.camps == group.camps and cut.votes == group.votes and cut.verdict == group.verdict
}

spec fn times_listed<V: Key + Copy + Owned, I: Copy + Owned, O: Copy + Owned>(
  cut: CutGroup<V, I, O>,
  position: Int,
) -> Int {
  times_found(cut.findings, position) + cut.not_reproduced.count_of(position)
}

// How many positions the findings list between them, which is how many cuts they stand for.
pub spec fn position_count<V: Key + Copy + Owned, I: Copy + Owned, O: Copy + Owned>(
  findings: [Finding<V, I, O>],
) -> Int {
  findings.sum(finding => finding.positions.size)
}

pub spec fn times_found<V: Key + Copy + Owned, I: Copy + Owned, O: Copy + Owned>(
  findings: [Finding<V, I, O>],
  position: Int,
) -> Int {
  findings.sum(finding => finding.positions.count_of(position))
}

// The finding is no larger than any input that led to it.
pub spec fn is_no_larger<V: Key + Copy + Owned, I: Copy + Owned, O: Copy + Owned, E>(
  finding: Finding<V, I, O>,
  group: Group<V, I, O>,
  fetch: fn(Int) -> I fails E,
  size: pure fn(I) -> Int,
) -> Bool {
  every position in finding.positions {
    is_within_size_at(finding.size, position, group, fetch, size)
  }
}

// What was found is no larger than the input at this position.
pub spec fn is_within_size_at<V: Key + Copy + Owned, I: Copy + Owned, O: Copy + Owned, E>(
  found_size: Int,
  position: Int,
  group: Group<V, I, O>,
  fetch: fn(Int) -> I fails E,
  size: pure fn(I) -> Int,
) -> Bool {
  if position == group.smallest.position { return found_size <= size(group.smallest.input) }
  fetch(position) returns input and found_size <= size(input)
}

// The finding shows the group's dispute, when waivers see it at one of its positions.
pub spec fn finding_shows_dispute<V: Key + Copy + Owned, I: Copy + Owned, O: Copy + Owned, E>(
  finding: Finding<V, I, O>,
  group: Group<V, I, O>,
  waivers: [Waiver<V, I, O>],
  run: fn(V, I) -> O fails E,
  same: pure fn(O, O) -> Bool,
  size: pure fn(I) -> Int,
) -> Bool {
  any position in finding.positions {
    example_shows_dispute(example_at(finding, position), group, waivers, run, same, size)
  }
}

// The finding, as a waiver would see it at this position.
pub spec fn example_at<V: Key + Copy + Owned, I: Copy + Owned, O: Copy + Owned>(
  finding: Finding<V, I, O>,
  position: Int,
) -> Example<V, I, O> {
  Example { position, size: finding.size, input: finding.input, answers: finding.answers }
}

// The example's answers split exactly as the group's do, and no waiver matches it.
pub spec fn example_shows_dispute<V: Key + Copy + Owned, I: Copy + Owned, O: Copy + Owned, E>(
  example: Example<V, I, O>,
  group: Group<V, I, O>,
  waivers: [Waiver<V, I, O>],
  run: fn(V, I) -> O fails E,
  same: pure fn(O, O) -> Bool,
  size: pure fn(I) -> Int,
) -> Bool {
  opaque
  versions = voters(group)
  is_real(example, versions, run, size)
    and answers_split_into(example, versions, group.camps, same)
    and every waiver in waivers {
      not (answers_fit(example, versions, waiver.camps, same) and waiver.covers(example))
    }
}

// The example has its input's size, and each version's answer for it.
pub spec fn is_real<V: Key + Copy + Owned, I: Copy + Owned, O: Copy + Owned, E>(
  example: Example<V, I, O>,
  versions: [V],
  run: fn(V, I) -> O fails E,
  size: pure fn(I) -> Int,
) -> Bool {
  example.size == size(example.input) and every version in versions {
    run(version, example.input) returns answer
      and identical(example.answers.get(version), some(answer))
  }
}

// Two versions' answers match exactly when one of the camps names them both.
spec fn answers_split_into<V: Key + Copy + Owned, I: Copy + Owned, O: Copy + Owned>(
  example: Example<V, I, O>,
  versions: [V],
  camps: [List<V>],
  same: pure fn(O, O) -> Bool,
) -> Bool {
  every a, one in versions {
    every b, other in versions {
      a == b
        or answers_match(example, one, other, same)
          == any camp in camps { camp.has(one) and camp.has(other) }
    }
  }
}

// The answers fit a waiver's camps. Two versions that those name match exactly when they share one,
// and each version that's left out sides with one that's named.
spec fn answers_fit<V: Key + Copy + Owned, I: Copy + Owned, O: Copy + Owned>(
  example: Example<V, I, O>,
  versions: [V],
  camps: [List<V>],
  same: pure fn(O, O) -> Bool,
) -> Bool {
  every a, one in versions {
    if pattern.names(camps, one) {
      every b, other in versions {
        if a != b and pattern.names(camps, other) {
          answers_match(example, one, other, same)
            == any camp in camps { camp.has(one) and camp.has(other) }
        }
      }
    } else {
      any b, other in versions {
        pattern.names(camps, other)
          and answers_match(example, one, other, same)
          and every c, third in versions {
            c == a
              or c == b
              or answers_match(example, one, third, same)
                == answers_match(example, other, third, same)
          }
      }
    }
  }
}

// The two versions' answers are equivalent, both ways round.
pub spec fn answers_match<V: Key + Copy + Owned, I: Copy + Owned, O: Copy + Owned>(
  example: Example<V, I, O>,
  one: V,
  other: V,
  same: pure fn(O, O) -> Bool,
) -> Bool {
  example.answers.get(one) is some(x)
    and example.answers.get(other) is some(y)
    and same(x, y)
    and same(y, x)
}

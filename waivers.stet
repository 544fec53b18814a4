// The differences that a team has accepted, and how often each one has turned up.

import ./panel { Panel }
import ./pattern { Pattern }
import ./piles { Example }
import ./split { Split }

// Accepts an input if the versions that the camps name, in any order, split among themselves into
// exactly those camps, and `covers` returns true for it. A version that's left out may give any
// answer, and only `covers` can object to it.
pub data Waiver<V: Key + Copy + Owned, I: Copy + Owned, O: Copy + Owned> {
  reason: Text,
  camps: List<List<V>>,
  covers: fn(Example<V, I, O>) -> Bool,
}

// A waiver whose camps aren't a disagreement on this panel.
pub data WaiverError { reason: Text, problem: WaiverProblem }
pub type WaiverProblem = unknown_version(Text) | no_difference

WaiverError is Shown {
  fn text(self) -> Text {
    problem = match @problem {
      :unknown_version(version) => "names {version}, which isn't on the panel"
      :no_difference => "doesn't keep any two versions apart"
    }

    "the waiver \"{@reason}\" {problem}"
  }
}

// A waiver that has been checked against a panel.
pub type Tracked<V: Key + Copy + Owned, I: Copy + Owned, O: Copy + Owned> {
  pub readonly waiver: Waiver<V, I, O>,
  pub readonly pattern: Pattern,
  pub readonly match_count: Int,
}
  claim @match_count >= 0

pub fn Tracked.new<V: Key + Shown + Copy + Owned, I: Copy + Owned, O: Copy + Owned>(
  panel: Panel<V>,
  take waiver: Waiver<V, I, O>,
) -> Tracked<V, I, O> fails WaiverError {
  claim succeeds == is_a_difference(panel.versions, old waiver.camps)
  claim if succeeds {
    result.match_count == 0 and result.stands_for(old waiver, panel)
  }

  check_camps(panel.versions, waiver.camps) catch problem {
    fail WaiverError { reason: waiver.reason, problem }
  }

  Tracked { pattern: Pattern.new(panel.versions, waiver.camps), waiver, match_count: 0 }
}

fn check_camps<V: Key + Shown + Copy + Owned>(versions: [V], camps: [List<V>]) fails WaiverProblem {
  claim succeeds == is_a_difference(versions, camps)

  for at, camp in camps {
    invariant every done in camps[..at] {
      every version in done { versions.has(version) }
    }

    for version in camp {
      if not versions.has(version) { fail :unknown_version("{version}") }
    }
  }

  named = versions.filter(version => camps.any(camp => camp.has(version)))
  if Split.by_camps(named, camps).is_unanimous() { fail :no_difference }
}

// Says whether any waiver accepts a difference. Each one that does is credited, since a waiver that
// only overlaps with an earlier one isn't unused.
pub fn apply<V: Key + Copy + Owned, I: Copy + Owned, O: Copy + Owned>(
  edit waivers: [Tracked<V, I, O>],
  split: Split,
  example: Example<V, I, O>,
) -> Bool {
  claim result == any tracked in old waivers { tracked.accepts(split, example) }
  claim are_credited(waivers, old waivers, split, example)

  var is_waived = false
  for edit tracked in waivers {
    if tracked.pattern.fits(split) and tracked.waiver.covers(example) {
      tracked.match_count += 1
      is_waived = true
    }
  }

  is_waived
}

// The camps name only these versions, and keep some two of those that they name apart.
pub spec fn is_a_difference<V: Key + Copy + Owned>(versions: [V], camps: [List<V>]) -> Bool {
  (every camp in camps {
    every version in camp { versions.has(version) }
  })
    and any a in versions {
      any b in versions {
        pattern.names(camps, a)
          and pattern.names(camps, b)
          and every camp in camps { not (camp.has(a) and camp.has(b)) }
      }
    }
}

pub spec fn Tracked.stands_for(self, waiver: Waiver<V, I, O>, panel: Panel<V>) -> Bool {
  identical(@waiver, waiver) and @pattern.stands_for(panel.versions, waiver.camps)
}

pub spec fn Tracked.accepts(self, split: Split, example: Example<V, I, O>) -> Bool {
  @pattern.fits(split) and @waiver.covers(example)
}

// The count of each waiver that accepts the difference has gone up by one, and that's all.
pub spec fn are_credited<V: Key + Copy + Owned, I: Copy + Owned, O: Copy + Owned>(
  waivers: [Tracked<V, I, O>],
  earlier: [Tracked<V, I, O>],
  split: Split,
  example: Example<V, I, O>,
) -> Bool {
  waivers.size == earlier.size and every at, before in earlier {
    identical(waivers[at], Tracked { ..before, match_count: waivers[at].match_count })
      and waivers[at].match_count == before.match_count + Int(before.accepts(split, example))
  }
}

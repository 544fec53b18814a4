// The differences that a team has accepted, and how often each one has turned up.

import ./panel { Panel }
import ./piles { Example }
import ./split { Split }

// Accepts an input if the versions split into exactly these camps, and `covers` returns true for
// it. The camps have to name every version, in any order, so that a waiver for one version's quirk
// can't hide a bug in another.
pub data Waiver<V: Key + Copy + Owned, I: Copy + Owned, O: Copy + Owned> {
  reason: Text,
  camps: List<List<V>>,
  covers: fn(Example<V, I, O>) -> Bool,
}

// A waiver whose camps aren't a disagreement on this panel.
pub data WaiverError { reason: Text, problem: WaiverProblem }
pub type WaiverProblem = unknown_version(Text) | missing_version(Text) | no_difference

WaiverError is Shown {
  fn text(self) -> Text {
    problem = match @problem {
      :unknown_version(version) => "names {version}, which isn't on the panel"
      :missing_version(version) => "doesn't say which camp {version} is in"
      :no_difference => "has every version agreeing"
    }

    "the waiver \"{@reason}\" {problem}"
  }
}

// A waiver that has been checked against a panel.
pub type Tracked<V: Key + Copy + Owned, I: Copy + Owned, O: Copy + Owned> {
  pub readonly waiver: Waiver<V, I, O>,
  pub readonly split: Split,
  pub readonly match_count: Int,
}
  claim @match_count >= 0

pub fn Tracked.new<V: Key + Shown + Copy + Owned, I: Copy + Owned, O: Copy + Owned>(
  panel: Panel<V>,
  take waiver: Waiver<V, I, O>,
) -> Tracked<V, I, O> fails WaiverError {
  claim succeeds == is_a_difference(panel, old waiver.camps)
  claim if succeeds {
    result.match_count == 0 and result.stands_for(old waiver, panel)
  }

  split = split_of(panel, waiver.camps) catch problem {
    fail WaiverError { reason: waiver.reason, problem }
  }

  Tracked { waiver, split, match_count: 0 }
}

fn split_of<V: Key + Shown + Copy + Owned>(panel: Panel<V>, camps: [List<V>]) -> Split
    fails WaiverProblem {
  claim succeeds == is_a_difference(panel, camps)
  claim if succeeds { panel.splits_into(result, camps) }

  for at, camp in camps {
    invariant every done in camps[..at] {
      every version in done { panel.versions.has(version) }
    }

    for version in camp {
      if not panel.versions.has(version) { fail :unknown_version("{version}") }
    }
  }

  for version in panel.versions {
    if not camps.any(camp => camp.has(version)) { fail :missing_version("{version}") }
  }

  split = Split.by_camps(panel.versions, camps)
  if split.is_unanimous() { fail :no_difference }
  split
}

// Says whether any waiver accepts a difference. Each one that does is credited, since a waiver that
// only overlaps with an earlier one isn't unused.
pub fn apply<V: Key + Copy + Owned, I: Copy + Owned, O: Copy + Owned>(
  edit waivers: [Tracked<V, I, O>],
  split: Split,
  example: Example<V, I, O>,
) -> Bool {
  claim result == any tracked in old waivers { tracked.accepts(split, example) }
  claim are_credited(waivers, old waivers, split, example)

  var is_waived = false
  for edit tracked in waivers {
    if tracked.split == split and tracked.waiver.covers(example) {
      tracked.match_count += 1
      is_waived = true
    }
  }

  is_waived
}

// The camps name all of the panel's versions and no others, and keep some two of them apart.
pub spec fn is_a_difference<V: Key + Copy + Owned>(panel: Panel<V>, camps: [List<V>]) -> Bool {
  (every camp in camps {
    every version in camp { panel.versions.has(version) }
  })
    and (every version in panel.versions {
      any camp in camps { camp.has(version) }
    })
    and any a in panel.versions {
      any b in panel.versions {
        every camp in camps { not (camp.has(a) and camp.has(b)) }
      }
    }
}

pub spec fn Tracked.stands_for(self, waiver: Waiver<V, I, O>, panel: Panel<V>) -> Bool {
  identical(@waiver, waiver) and panel.splits_into(@split, waiver.camps)
}

pub spec fn Tracked.accepts(self, split: Split, example: Example<V, I, O>) -> Bool {
  @split == split and @waiver.covers(example)
}

// The count of each waiver that accepts the difference has gone up by one, and that's all.
pub spec fn are_credited<V: Key + Copy + Owned, I: Copy + Owned, O: Copy + Owned>(
  waivers: [Tracked<V, I, O>],
  earlier: [Tracked<V, I, O>],
  split: Split,
  example: Example<V, I, O>,
) -> Bool {
  waivers.size == earlier.size and every at, before in earlier {
    identical(waivers[at], Tracked { ..before, match_count: waivers[at].match_count })
      and waivers[at].match_count == before.match_count + Int(before.accepts(split, example))
  }
}

// The differences that a team has accepted, and how often each one has turned up.

import ./example { Example }
import ./panel { Panel }
import ./pattern { Pattern }
import ./split { Split }

// Accepts an input if the versions that the camps name, in any order, split among themselves into
// exactly those camps, each version that's left out sides with one that's named, and `covers`
// returns true for it. Two versions side with each other if they match, and every other version on
// the panel matches both of them or neither.
pub data Waiver<V: Key + Copy + Owned, I: Copy + Owned, O: Copy + Owned> {
  reason: Text,
  camps: List<List<V>>,
  covers: fn(Example<V, I, O>) -> Bool,
}

// A waiver whose camps aren't a disagreement on this panel.
pub data WaiverError { reason: Text, problem: WaiverProblem }
pub type WaiverProblem = unknown_version(Text) | no_difference

WaiverError is Shown {
  fn text(self) -> Text {
    problem = match @problem {
      :unknown_version(version) => "names {version}, which isn't on the panel"
      :no_difference => "doesn't keep any two versions apart"
    }

    "the waiver \"{@reason}\" {problem}"
  }
}

// A waiver that has been checked against a panel.
pub type Tracked<V: Key + Copy + Owned, I: Copy + Owned, O: Copy + Owned> {
  pub readonly waiver: Waiver<V, I, O>,
  pub readonly pattern: Pattern,
  pub readonly match_count: Int,
}
  claim @match_count >= 0

pub fn Tracked.new<V: Key + Shown + Copy + Owned, I: Copy + Owned, O: Copy + Owned>(
  panel: Panel<V>,
  take waiver: Waiver<V, I, O>,
) -> Tracked<V, I, O> fails WaiverError {
  claim succeeds == are_valid_camps(panel, old waiver.camps)
  claim if succeeds {
    result.match_count == 0 and result.stands_for(old waiver, panel)
  }

  if find_flaw(waiver.camps, panel.versions) is some(flaw) {
    problem: WaiverProblem = match flaw {
      :unknown_version(version) => :unknown_version("{version}")
      :no_difference => :no_difference
    }

    fail WaiverError { reason: waiver.reason, problem }
  }

  Tracked { pattern: Pattern.new(panel.versions, waiver.camps), waiver, match_count: 0 }
}

// A WaiverProblem with the version itself, since cutting doesn't need versions that can be printed.
pub type Flaw<V> = unknown_version(V) | no_difference

// What makes a waiver with these camps unfit, in comparing and in cutting. If the panel's versions
// aren't given, none counts as unknown.
pub fn find_flaw<V: Key + Copy + Owned>(camps: [List<V>], versions: [V]?) -> Flaw<V>? {
  if versions is some(known) and find_unknown(known, camps) is some(version) {
    return :unknown_version(version)
  }

  if keeps_any_apart(camps) { none } else { :no_difference }
}

// The first version that the camps name, and that isn't one of these.
fn find_unknown<V: Key + Copy + Owned>(versions: [V], camps: [List<V>]) -> V? {
  claim (result is none) == names_only(versions, camps)

  for camp in camps {
    for version in camp {
      if not versions.has(version) { return version }
    }
  }

  none
}

fn keeps_any_apart<V: Key + Copy + Owned>(camps: [List<V>]) -> Bool {
  claim result == has_two_apart(camps)

  not Split.by_camps(named_in(camps), camps).is_unanimous()
}

// Lists each version once, however many camps it's in.
fn named_in<V: Key + Copy + Owned>(camps: [List<V>]) -> List<V> {
  claim names_only(result, camps)
  claim every version in result { pattern.names(camps, version) }

  var named = Set<V>()
  for camp in camps { named.extend(camp) }
  named.keys()
}

// Says whether any waiver accepts a difference. Each one that does is credited, since a waiver that
// only overlaps with an earlier one isn't unused.
pub fn apply<V: Key + Copy + Owned, I: Copy + Owned, O: Copy + Owned>(
  edit waivers: [Tracked<V, I, O>],
  split: Split,
  example: Example<V, I, O>,
) -> Bool {
  claim result == any tracked in old waivers { tracked.accepts(split, example) }
  claim are_credited(waivers, old waivers, split, example)

  var is_waived = false
  for edit tracked in waivers {
    if tracked.pattern.fits(split) and tracked.waiver.covers(example) {
      tracked.match_count += 1
      is_waived = true
    }
  }

  is_waived
}

// A comparison on this panel doesn't refuse a waiver with these camps.
pub spec fn are_valid_camps<V: Key + Copy + Owned>(panel: Panel<V>, camps: [List<V>]) -> Bool {
  names_only(panel.versions, camps) and has_two_apart(camps)
}

pub spec fn names_only<V: Key + Copy + Owned>(versions: [V], camps: [List<V>]) -> Bool {
  every camp in camps {
    every version in camp { versions.has(version) }
  }
}

// Some two of the versions that the camps name share none of them.
pub spec fn has_two_apart<V: Key + Copy + Owned>(camps: [List<V>]) -> Bool {
  any a: V {
    any b: V {
      pattern.names(camps, a)
        and pattern.names(camps, b)
        and every camp in camps { not (camp.has(a) and camp.has(b)) }
    }
  }
}

pub spec fn Tracked.stands_for(self, waiver: Waiver<V, I, O>, panel: Panel<V>) -> Bool {
  identical(@waiver, waiver) and @pattern.stands_for(panel.versions, waiver.camps)
}

pub spec fn Tracked.accepts(self, split: Split, example: Example<V, I, O>) -> Bool {
  @pattern.fits(split) and @waiver.covers(example)
}

// The count of each waiver that accepts the difference has gone up by one, and that's all.
pub spec fn are_credited<V: Key + Copy + Owned, I: Copy + Owned, O: Copy + Owned>(
  waivers: [Tracked<V, I, O>],
  earlier: [Tracked<V, I, O>],
  split: Split,
  example: Example<V, I, O>,
) -> Bool {
  waivers.size == earlier.size and every at, before in earlier {
    identical(waivers[at], Tracked { ..before, match_count: waivers[at].match_count })
      and waivers[at].match_count == before.match_count + Int(before.accepts(split, example))
  }
}

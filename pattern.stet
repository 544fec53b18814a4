// The splits that a waiver's camps describe. Comparing and cutting both match waivers by this.

import ./split { Split }

// `named` has the positions of the versions that the camps name, and only their pairs in `split`
// count. `left_out` has the other positions.
pub type Pattern { named: List<Int>, left_out: List<Int>, split: Split }
  claim every at in @named { 0 <= at < @split.size() }
  claim every at in @left_out { 0 <= at < @split.size() }

pub fn Pattern.new<V: Equal>(versions: [V], camps: [List<V>]) -> Pattern {
  claim result.stands_for(versions, camps)

  var named = List<Int>(), left_out = List<Int>()
  for at, version in versions {
    invariant named.size <= at and every position in named { 0 <= position < at }
    invariant every done in 0..at { named.has(done) == names(camps, versions[done]) }
    invariant (named.size == at) == every done in 0..at { names(camps, versions[done]) }
    invariant every position in left_out { 0 <= position < at }
    invariant every done in 0..at { left_out.has(done) != named.has(done) }

    if camps.any(camp => camp.has(version)) { named.push(at) } else { left_out.push(at) }
  }

  Pattern { named, left_out, split: Split.by_camps(versions, camps) }
}

// The versions that are named split among themselves exactly as the camps say, and each of the
// others sides with one of them.
pub fn Pattern.fits(self, split: Split) -> Bool {
  // If none is left out, it's a few times faster to compare whole rows.
  if @named.size == @split.size() { return split == @split }

  split.size() == @split.size()
    and @named.all(a => @named.all(b => split.agree(a, b) == @split.agree(a, b)))
    and @left_out.all(a => @named.any(b => split.sides_with(a, b)))
}

pub spec fn Pattern.stands_for<V: Exact + Equal>(self, versions: [V], camps: [List<V>]) -> Bool {
  every split: Split { @fits(split) == split_fits(split, versions, camps) }
}

// The split is one that a waiver with these camps is about.
pub spec fn split_fits<V: Exact + Equal>(split: Split, versions: [V], camps: [List<V>]) -> Bool {
  has_camps(split, versions, camps) and has_no_other_side(split, versions, camps)
}

// Two versions that the camps name agree exactly when they share one.
spec fn has_camps<V: Exact + Equal>(split: Split, versions: [V], camps: [List<V>]) -> Bool {
  split.size() == versions.size and every a, one in versions {
    every b, other in versions {
      if a != b and names(camps, one) and names(camps, other) {
        split.agree(a, b) == any camp in camps { camp.has(one) and camp.has(other) }
      }
    }
  }
}

// Each version that the camps leave out sides with one that they name.
spec fn has_no_other_side<V: Exact + Equal>(split: Split, versions: [V], camps: [List<V>]) -> Bool {
  split.size() == versions.size and every a, one in versions {
    names(camps, one) or any b, other in versions { names(camps, other) and split.sides_with(a, b) }
  }
}

pub spec fn names<V: Exact + Equal>(camps: [List<V>], version: V) -> Bool {
  any camp in camps { camp.has(version) }
}

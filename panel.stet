// The versions that are compared, and which of them share ancestry.

import ./split { Split }

// A version is any value of the caller's, such as a case of a variant or a name. Two versions are
// relatives if they have the same number in `families`.
pub type Panel<V: Key + Copy + Owned> {
  pub readonly versions: List<V>,
  pub readonly families: List<Int>,
}
  claim @versions.size >= 2 and @families.size == @versions.size
  claim are_distinct(@versions)

pub type PanelError = too_few_versions | repeated_version(Text) | unknown_version(Text)

PanelError is Shown {
  fn text(self) -> Text {
    match self {
      :too_few_versions => "a panel needs at least two versions"
      :repeated_version(version) => "{version} is on the panel twice"
      :unknown_version(version) => "{version} is listed as a relative, but isn't on the panel"
    }
  }
}

// Each list in `related` names versions that share ancestry. Lists that have a version in common
// make one family, and a version that's in no list is a family by itself.
pub fn Panel.new<V: Key + Shown + Copy + Owned>(versions: [V], related: [List<V>] = []) -> Panel<V>
    fails PanelError {
  claim succeeds
    == (versions.size >= 2 and are_distinct(versions) and every relatives in related {
      every version in relatives { versions.has(version) }
    })

  claim if succeeds {
    result.versions == versions and unites(result.families, versions, related)
  }

  // Two versions are only put in one family if the lists leave no choice.
  claim every other: List<Int> {
    if succeeds and unites(other, versions, related) { keeps_together(other, result.families) }
  }

  // One version would agree with itself on everything, which would look like a pass.
  if versions.size < 2 { fail :too_few_versions }
  for at, version in versions {
    if versions[..at].has(version) { fail :repeated_version("{version}") }
  }

  var links = List<Link>()
  for at, relatives in related {
    invariant every other: List<Int> {
      if other.size == versions.size {
        honors(other, links) == unites(other, versions, related[..at])
      }
    }

    positions = relatives.map(
      version => versions.find(version) else fail PanelError.unknown_version("{version}")
    )
    links.append(links_among(positions))
  }

  Panel { versions: versions.list(), families: families_of(versions.size, links) }
}

pub fn Panel.versions_at(self, positions: [Int]) -> List<V> {
  claim @has_at(positions, result)

  positions.map(at => @versions[at])
}

// Runs each version once, in order.
internal fn Panel.answers_to<V: Key + Copy + Owned, I, O: Owned, E>(
  self,
  input: I,
  run: fn(V, I) -> O fails E,
) -> List<O> fails E {
  claim if succeeds {
    result.size == @versions.size
      and every at, version in @versions { identical(result[at], run(version, input)) }
  }

  @versions.map(version => run(version, input))
}

// Pairs each version with the answer at its position.
internal fn Panel.by_version<V: Key + Copy + Owned, O: Copy + Owned>(
  self,
  take answers: List<O>,
) -> Map<V, O> {
  require answers.size == @versions.size

  claim every at, version in @versions { identical(result.get(version), some((old answers)[at])) }

  var by_version = Map<V, O>()
  for at, answer in take answers { by_version[@versions[at]] = answer }
  by_version
}

// The positions of two versions that share ancestry.
type Link = (Int, Int)

// Links each of these versions to the first.
fn links_among(positions: [Int]) -> List<Link> {
  claim every families: List<Int> {
    honors(families, result) == every a in positions {
      0 <= a < families.size and every b in positions { families.get(b) == families[a] }
    }
  }

  positions.map(position => (positions[0], position))
}

// Gives each version a family's number, which linked versions share.
fn families_of(size: Size, links: [Link]) -> List<Int> {
  require links.all(((a, b)) => 0 <= a < size and 0 <= b < size)

  claim result.size == size and honors(result, links)

  // Two versions are only put in one family if the links leave no choice.
  claim every other: List<Int> {
    if other.size == size and honors(other, links) { keeps_together(other, result) }
  }

  var families = List.filled_by(size, position => position)
  for (a, b) in links {
    kept = families[a]
    merged = families[b]
    families = families.map(family => if family == merged { kept } else { family })
  }

  families
}

// These are the versions at these positions.
internal spec fn Panel.has_at(self, positions: [Int], versions: [V]) -> Bool {
  versions.size == positions.size and every at, position in positions {
    0 <= position < @versions.size and @versions[position] == versions[at]
  }
}

// Two versions agree in the split exactly when one of these camps names them both.
internal spec fn Panel.camps_describe(self, split: Split, camps: [List<V>]) -> Bool {
  split.size() == @versions.size and every a, one in @versions {
    every b, other in @versions {
      split.agree(a, b) == any camp in camps { camp.has(one) and camp.has(other) }
    }
  }
}

spec fn honors(families: [Int], links: [Link]) -> Bool {
  every link in links {
    0 <= link.0 < families.size
      and 0 <= link.1 < families.size
      and families[link.0] == families[link.1]
  }
}

// Any two versions that are relatives in `families` are relatives in `other` too.
spec fn keeps_together(other: [Int], families: [Int]) -> Bool {
  other.size == families.size and every a in 0..families.size {
    every b in 0..families.size {
      if families[a] == families[b] { other[a] == other[b] }
    }
  }
}

// Any two versions that are in one of the lists have the same number in `families`.
spec fn unites<V: Exact + Equal>(families: [Int], versions: [V], related: [List<V>]) -> Bool {
  families.size == versions.size and every relatives in related {
    every a in 0..versions.size {
      every b in 0..versions.size {
        if relatives.has(versions[a]) and relatives.has(versions[b]) { families[a] == families[b] }
      }
    }
  }
}

spec fn are_distinct<V: Exact + Equal>(versions: [V]) -> Bool {
  every at in 0..versions.size {
    every earlier in 0..at { versions[earlier] != versions[at] }
  }
}

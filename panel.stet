// The versions that are compared, and which of them share ancestry.

// A version is any value of the caller's, such as a case of a variant or a name. Two versions are
// relatives if they have the same number in `families`.
pub type Panel<V: Key + Copy + Owned> {
  pub readonly versions: List<V>,
  pub readonly families: List<Int>,
}
  claim @versions.size >= 2 and @families.size == @versions.size

pub type PanelError = too_few_versions | repeated_version(Text) | unknown_version(Text)

PanelError is Shown {
  fn text(self) -> Text {
    match self {
      :too_few_versions => "a panel needs at least two versions"
      :repeated_version(version) => "{version} is on the panel twice"
      :unknown_version(version) => "{version} is listed as a relative, but isn't on the panel"
    }
  }
}

// Each list in `related` names versions that share ancestry. Lists that have a version in common
// make one family, and a version that's in no list is a family by itself.
pub fn Panel.new<V: Key + Shown + Copy + Owned>(versions: [V], related: [List<V>] = []) -> Panel<V>
    fails PanelError {
  // One version would agree with itself on everything, which would look like a pass.
  if versions.size < 2 { fail :too_few_versions }
  for at, version in versions {
    if versions[..at].has(version) { fail :repeated_version("{version}") }
  }

  var links = List<Link>()
  for relatives in related {
    positions = relatives.map(
      version => versions.find(version) else fail PanelError.unknown_version("{version}")
    )
    for position in positions { links.push((positions[0], position)) }
  }

  Panel { versions: versions.list(), families: families_of(versions.size, links) }
}

pub fn Panel.versions_at(self, positions: [Int]) -> List<V> { positions.map(at => @versions[at]) }

// The positions of two versions that share ancestry.
type Link = (Int, Int)

// Gives each version a family's number, which linked versions share.
fn families_of(size: Size, links: [Link]) -> List<Int> {
  require links.all(((a, b)) => 0 <= a < size and 0 <= b < size)

  claim result.size == size and honors(result, links)

  // Two versions are only put in one family if the links leave no choice.
  claim every other: List<Int> {
    if other.size == size and honors(other, links) { keeps_together(other, result) }
  }

  var families = List.filled_by(size, position => position)
  for (a, b) in links {
    kept = families[a]
    merged = families[b]
    families = families.map(family => if family == merged { kept } else { family })
  }

  families
}

spec fn honors(families: [Int], links: [Link]) -> Bool {
  every link in links {
    0 <= link.0 < families.size
      and 0 <= link.1 < families.size
      and families[link.0] == families[link.1]
  }
}

// Any two versions that are relatives in `families` are relatives in `other` too.
spec fn keeps_together(other: [Int], families: [Int]) -> Bool {
  other.size == families.size and every a in 0..families.size {
    every b in 0..families.size {
      if families[a] == families[b] { other[a] == other[b] }
    }
  }
}

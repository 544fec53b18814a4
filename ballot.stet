// Counts the votes for the camps of one split, and decides who to blame. In each function,
// `families` has a number for each version, which relatives share.

import ./split { Camp }

pub type Verdict<V> =
  // One camp won. These are the versions outside it, in the panel's order.
  | outliers(List<V>)
  // No camp has more votes than each of the others.
  | tie
  // One camp has the most votes, but its members are all of one family.
  | unconfirmed
  // A version is in two camps, so there are no clear sides to count.
  | overlap

pub fn judge(families: [Int], camps: [Camp]) -> Verdict<Int> {
  require camps.all(camp => camp.all(version => 0 <= version < families.size))

  spec overlaps = any version in 0..families.size { camps.count(camp => camp.has(version)) > 1 }

  claim (result is :overlap) == overlaps
  claim overlaps or (result is :tie) == every at in 0..camps.size { not leads(families, camps, at) }
  claim overlaps
    or (result is :outliers(_)) == any at in 0..camps.size {
      leads(families, camps, at) and not is_one_family(families, camps[at])
    }

  claim every at in 0..camps.size {
    if result is :outliers(blamed) and leads(families, camps, at) {
      every version: Int {
        blamed.has(version) == (0 <= version < families.size and not camps[at].has(version))
      }
    }
  }

  versions = List.filled_by(families.size, version => version)
  if versions.any(version => camps.count(camp => camp.has(version)) > 1) { return :overlap }
  leader = sole_highest(camps.map(camp => votes(families, camp))) else return :tie
  winners = camps[leader]
  if winners.all(version => families[version] == families[winners[0]]) { return :unconfirmed }
  :outliers(versions.filter(version => not winners.has(version)))
}

// How many families vote for a camp.
pub fn votes(families: [Int], camp: Camp) -> Int {
  claim result == votes_for(families, camp)

  var total = 0
  for version, family in families {
    if not families[..version].has(family) and backs(families, family, camp) { total += 1 }
  }

  total
}

// A family votes for the camp that has more than half of its members, if there is one.
fn backs(families: [Int], family: Int, camp: Camp) -> Bool {
  claim result == has_most_of(families, family, camp)

  var inside = 0, outside = 0
  for version, other in families {
    // These are the family's members so far that are in the camp.
    invariant inside
      == range_list(0, version).count(done => families.get(done) == family and camp.has(done))

    // The rest of the family's members so far are in other camps.
    invariant outside
      == range_list(0, version).count(done => families.get(done) == family and not camp.has(done))

    if other != family { continue }
    if camp.has(version) { inside += 1 } else { outside += 1 }
  }

  inside > outside
}

// The position of the score that's higher than each of the others.
fn sole_highest(scores: [Int]) -> Int? {
  best = try scores.find_max_by(score => score)
  for at, score in scores {
    if at != best and score == scores[best] { return none }
  }

  best
}

// The claims are written in terms of these definitions.

pub spec fn has_most_of(families: [Int], family: Int, camp: [Int]) -> Bool {
  versions = range_list(0, families.size)
  versions.count(version => families.get(version) == family and camp.has(version))
    > versions.count(version => families.get(version) == family and not camp.has(version))
}

// A family's first member casts its vote.
pub spec fn casts_vote(families: [Int], version: Int, camp: [Int]) -> Bool {
  0 <= version < families.size
    and (every earlier in 0..version { families[earlier] != families[version] })
    and has_most_of(families, families[version], camp)
}

pub spec fn votes_for(families: [Int], camp: [Int]) -> Int {
  range_list(0, families.size).count(version => casts_vote(families, version, camp))
}

// The camp at this position has more votes than each of the others.
pub spec fn leads(families: [Int], camps: [Camp], at: Int) -> Bool {
  0 <= at < camps.size and every other in 0..camps.size {
    other == at or votes_for(families, camps[other]) < votes_for(families, camps[at])
  }
}

pub spec fn is_one_family(families: [Int], camp: [Int]) -> Bool {
  every a in camp {
    every b in camp { families.get(a) == families.get(b) }
  }
}

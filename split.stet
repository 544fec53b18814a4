// Who sided with whom on one input. Versions are known here by their positions on the panel.

// The versions that gave equivalent answers, in ascending order.
pub type Camp = List<Int>

// A split records every pair, and not just a camp for each version, because a caller's test need
// not be transitive. With a tolerance, 1.0 may match 1.1 and 1.1 match 1.2, while 1.0 and 1.2
// differ.
pub type Split { agreement: List<List<Bool>> }
  claim every row in @agreement { row.size == @agreement.size }
  claim every a in 0..@agreement.size {
    @agreement[a][a] and every b in 0..@agreement.size { @agreement[a][b] == @agreement[b][a] }
  }

// Two versions agree if `matches` holds both ways round, so that their order on the panel doesn't
// matter. It's asked once for each ordered pair, and never about a version and itself.
pub fn Split.new(size: Size, matches: pure fn(Int, Int) -> Bool) -> Split {
  claim result.size() == size
  claim every a in 0..size {
    every b in 0..size {
      result.agree(a, b) == (a == b or (matches(a, b) and matches(b, a)))
    }
  }

  one_way = List.filled_by(size, a => List.filled_by(size, b => a == b or matches(a, b)))
  Split {
    agreement: List.filled_by(
      size,
      a => List.filled_by(size, b => one_way[a][b] and one_way[b][a]),
    ),
  }
}

// The split of one input, given each version's answer.
pub fn Split.by_answers<O>(answers: [O], same: pure fn(O, O) -> Bool) -> Split {
  claim result.size() == answers.size
  claim every a in 0..answers.size {
    every b in 0..answers.size {
      result.agree(a, b)
        == (a == b or (same(answers[a], answers[b]) and same(answers[b], answers[a])))
    }
  }

  Split.new(answers.size, (a, b) => same(answers[a], answers[b]))
}

// The split in which two versions agree if one of these camps names them both.
pub fn Split.by_camps<V: Equal>(versions: [V], camps: [List<V>]) -> Split {
  claim result.is_named_by(versions, camps)

  Split.new(versions.size, (a, b) => {
    camps.any(camp => camp.has(versions[a]) and camp.has(versions[b]))
  })
}

pub fn Split.size(self) -> Size { @agreement.size }

pub fn Split.agree(self, a: Int, b: Int) -> Bool {
  require 0 <= a < @size(), 0 <= b < @size()

  @agreement[a][b]
}

// The two agree, and every other version agrees with both of them or with neither.
pub fn Split.sides_with(self, a: Int, b: Int) -> Bool {
  require 0 <= a < @size(), 0 <= b < @size()

  claim result
    == (@agree(a, b) and every other in 0..@size() { @agree(a, other) == @agree(b, other) })

  @agreement[a] == @agreement[b]
}

pub fn Split.is_unanimous(self) -> Bool {
  claim result == every a in 0..@size() {
    every b in 0..@size() { @agree(a, b) }
  }

  @agreement.all(row => row.all(agrees => agrees))
}

// Two versions share a camp exactly when they agree. So camps overlap if agreement isn't
// transitive.
pub fn Split.camps(self) -> List<Camp> {
  claim every camp in result { @is_camp(camp) }
  claim every a in 0..@size() { @has_allies_of(a, result, @size()) }

  // A needless overlap would let an outlier off.
  claim @is_transitive()
    == every version in 0..@size() { result.count(camp => camp.has(version)) <= 1 }

  var camps = List<Camp>()
  for a in 0..@size() {
    invariant if @is_transitive() { @are_whole_and_apart(camps) }

    for b in 0..@size() {
      invariant if @is_transitive() { @are_whole_and_apart(camps) }

      if @agree(a, b) and not share_camp(camps, a, b) { camps.push(@camp_around(a, b)) }
    }
  }

  camps
}

// Starts from two versions that agree, and adds each one that agrees with all the members so far.
fn Split.camp_around(self, a: Int, b: Int) -> Camp {
  require 0 <= a < @size(), 0 <= b < @size(), @agree(a, b)

  claim result.has(a) and result.has(b) and @is_camp(result)
  claim if @is_transitive() { @is_whole(result) }

  var camp = Camp()
  for version in 0..@size() {
    invariant (version <= a or camp.has(a)) and (version <= b or camp.has(b))
    invariant if @is_transitive() {
      every done in 0..version { camp.has(done) == @agree(done, a) }
    }

    if @agree(version, a) and @agree(version, b) and camp.all(member => @agree(version, member)) {
      camp.push(version)
    }
  }

  camp
}

fn share_camp(camps: [Camp], a: Int, b: Int) -> Bool {
  camps.any(camp => camp.has(a) and camp.has(b))
}

pub spec fn Split.is_named_by<V: Exact + Equal>(self, versions: [V], camps: [List<V>]) -> Bool {
  @size() == versions.size and every a, one in versions {
    every b, other in versions {
      @agree(a, b) == (a == b or any camp in camps { camp.has(one) and camp.has(other) })
    }
  }
}

pub spec fn Split.is_transitive(self) -> Bool {
  every a in 0..@size() {
    every b in 0..@size() {
      every c in 0..@size() {
        if @agree(a, b) and @agree(b, c) { @agree(a, c) }
      }
    }
  }
}

// Nobody outside the camp agrees with one of its members.
spec fn Split.is_whole(self, camp: [Int]) -> Bool {
  every a in 0..@size() {
    every b in 0..@size() {
      if camp.has(a) and @agree(a, b) { camp.has(b) }
    }
  }
}

spec fn Split.are_whole_and_apart(self, camps: [Camp]) -> Bool {
  (every camp in camps { @is_whole(camp) })
    and every version in 0..@size() { camps.count(camp => camp.has(version)) <= 1 }
}

// The members are all on the panel, and every two of them agree.
pub spec fn Split.is_camp(self, members: [Int]) -> Bool {
  (every a in members { 0 <= a < @size() }) and every a in members {
    every b in members { @agree(a, b) }
  }
}

// Each version before `end` that agrees with this one is in some camp with it.
pub spec fn Split.has_allies_of(self, version: Int, camps: [Camp], end: Int) -> Bool {
  0 <= version < @size() and end <= @size() and every ally in 0..end {
    if @agree(version, ally) {
      any camp in camps { camp.has(version) and camp.has(ally) }
    }
  }
}

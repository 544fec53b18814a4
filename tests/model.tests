// Compares the package with a slow, plain model, which calls none of its code.

import vote { Example, Panel, Verdict, Waiver }

// With so few versions and answers, the same splits keep coming up.
type Version = a | b | c | d | e
type Answer = red | green | blue
data Row { answers: [Answer; 5], size: u8 }
data Accepted { like: Row, up_to: u8 }

fn sides_with(row: Row, x: Version, y: Version) -> Bool {
  row.answers[Int(x)] == row.answers[Int(y)]
}

fn splits_alike(one: Row, other: Row) -> Bool {
  Version.all.all(x => Version.all.all(y => sides_with(one, x, y) == sides_with(other, x, y)))
}

fn camps_of(row: Row) -> List<List<Version>> {
  Version.all.group_by(version => row.answers[Int(version)]).values()
}

fn family_of(version: Version, related: [(Version, Version)]) -> List<Version> {
  var found = Set.of([version])
  for _ in Version.all {
    for (x, y) in related {
      if found.has(x) or found.has(y) { found.extend([x, y]) }
    }
  }

  found.keys().sorted_by(member => Int(member))
}

fn votes_of(camp: [Version], related: [(Version, Version)]) -> Int {
  families = Set.of(camp.map(version => family_of(version, related)))
  families.count(family => 2 * family.count(member => camp.has(member)) > family.size)
}

fn verdict_of(row: Row, related: [(Version, Version)]) -> Verdict<Version> {
  ranked = camps_of(row).sorted_by(camp => -votes_of(camp, related))
  if votes_of(ranked[0], related) == votes_of(ranked[1], related) { return :tie }
  if ranked[0].all(version => family_of(ranked[0][0], related).has(version)) { return :unconfirmed }
  :outliers(Version.all.filter(version => not ranked[0].has(version)))
}

fn accepts(accepted: Accepted, row: Row) -> Bool {
  splits_alike(accepted.like, row) and row.size <= accepted.up_to
}

fn is_up_to(example: Example<Version, Row, Answer>, limit: u8) -> Bool {
  example.input.size <= limit
}

fn check(rows: [Row], related: [(Version, Version)], accepted: [Accepted]) {
  report = vote.compare(
    Panel.new(Version.all, related.map(((x, y)) => [x, y].list())),
    rows,
    run: (version, row) => row.answers[Int(version)],
    same: (x, y) => x == y,
    size: row => Int(row.size),
    waivers: accepted.map(one => Waiver<Version, Row, Answer> {
      reason: "{one}",
      camps: camps_of(one.like),
      covers: is_up_to(_, one.up_to),
    }),
  )

  var waived = List<Int>(), disputed = List<Int>()
  for at, row in rows {
    if camps_of(row).size == 1 { continue }
    if accepted.any(one => accepts(one, row)) { waived.push(at) } else { disputed.push(at) }
  }

  expect report.total == rows.size and report.agreed == rows.count(row => camps_of(row).size == 1)
  expect report.waived == waived.size and report.disputed == disputed.size
  for (groups, positions) in [(report.accepted, waived), (report.disputes, disputed)] {
    expect groups.map(group => group.positions)
      == positions.group_by(at => camps_of(rows[at])).values()
    for group in groups {
      smallest = group.positions.sorted_by(at => rows[at].size)[0]
      row = rows[smallest]
      expect group.smallest.position == smallest and group.smallest.input == row
      expect Version.all.all(
        version => group.smallest.answers[version] == row.answers[Int(version)]
      )
      expect group.camps == camps_of(row) and group.verdict == verdict_of(row, related)
      expect group.votes == camps_of(row).map(camp => votes_of(camp, related))
    }
  }

  expect report.waivers.map(waiver => waiver.match_count)
    == accepted.map(one => rows.count(row => accepts(one, row)))
  expect report.unused_waivers()
    == accepted.filter(one => not rows.any(row => accepts(one, row))).map(one => "{one}")
}

type Related = List<(Version, Version)> where it.size <= 4

test "a report matches the model's" (
  rows: List<Row>,
  related: Related,
  others: List<Accepted>,
  limit: u8,
) {
  // Some waivers are made from the rows, so that they're likely to match.
  accepted =
    rows.first_items(2).map(like => Accepted { like, up_to: limit }) + others.first_items(3)

  // A waiver for agreement is refused, which waivers.tests covers.
  check(rows, related, accepted.filter(one => camps_of(one.like).size > 1))
}

fn digit(n: Int) -> Answer { Answer.all[n % 3] }

test "every way to answer matches the model, for each shape of ancestry" {
  rows = List.filled_by(243, n => Row {
    answers: [digit(n), digit(n / 3), digit(n / 9), digit(n / 27), digit(n / 81)],
    size: u8(n * 37 % 11),
  })

  shapes: List<Related> = [
    [],
    [(:a, :d)],
    [(:a, :d), (:e, :b)],
    [(:b, :c), (:e, :c)],
    [(:b, :c), (:e, :c), (:a, :d)],
    [(:a, :b), (:d, :e), (:b, :e)],
    [(:a, :b), (:d, :e), (:c, :e), (:b, :d)],
  ]

  check(rows, shapes[each(0..7)], [
    Accepted { like: rows[1], up_to: 5 },
    Accepted { like: rows[4], up_to: 255 },
  ])
}

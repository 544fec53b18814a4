// Compares the package with a slow, plain model, which calls none of its code.

import random
import vote { CutGroup, Example, Finding, Group, Panel, Poll, Status, Verdict, Waiver }

// A version is an index into a row's answers, which needn't be its position on the panel.
type Version = Int
data Row { answers: List<Int>, size: Int }
data Accepted { like: Row, up_to: Int, left_out: List<Version> = [] }

// The second isn't transitive, the third may hold only one way round, and by the last, 0 doesn't
// even match itself, as with a NaN.
type Equivalence = equal | within_one | at_most | equal_and_not_zero

fn Equivalence.holds(self, x: Int, y: Int) -> Bool {
  match self {
    :equal => x == y
    :within_one => (x - y).abs() <= 1
    :at_most => x <= y
    :equal_and_not_zero => x == y and x != 0
  }
}

data Model {
  versions: List<Version>,
  related: List<List<Version>>,
  same: Equivalence,
  accepted: List<Accepted> = [],
}

fn Model.matches(self, row: Row, x: Version, y: Version) -> Bool {
  (one, other) = (row.answers[x], row.answers[y])
  x == y or (@same.holds(one, other) and @same.holds(other, one))
}

// For each version, those that match it.
fn Model.allies(self, row: Row) -> List<List<Version>> {
  @versions.map(x => @versions.filter(y => @matches(row, x, y)))
}

fn Model.is_agreed(self, row: Row) -> Bool { @allies(row).all(allies => allies == @versions) }

fn Model.overlaps(self, row: Row) -> Bool {
  Set.of(@allies(row)).keys().sum(allies => allies.size) > @versions.size
}

// Camps that overlap can be listed in many ways, and the plainest is a camp for each pair.
fn Model.camps_of(self, row: Row) -> List<List<Version>> {
  if not @overlaps(row) { return Set.of(@allies(row)).keys() }
  @versions.flat_map(x => @versions.filter(y => @matches(row, x, y)).map(y => [x, y].list()))
}

fn Model.family_of(self, version: Version) -> List<Version> {
  var found = Set.of([version])
  for _ in @related {
    for relatives in @related {
      if relatives.any(relative => found.has(relative)) { found.extend(relatives) }
    }
  }

  found.keys().sorted()
}

fn Model.votes_of(self, camp: [Version]) -> Int {
  families = Set.of(camp.map(version => @family_of(version)))
  families.count(family => 2 * family.count(member => camp.has(member)) > family.size)
}

fn Model.verdict_of(self, row: Row) -> Verdict<Version> {
  if @overlaps(row) { return :overlap }
  ranked = @camps_of(row).sorted_by(camp => -@votes_of(camp))
  if @votes_of(ranked[0]) == @votes_of(ranked[1]) { return :tie }
  if ranked[0].all(version => @family_of(ranked[0][0]).has(version)) { return :unconfirmed }
  :outliers(@versions.filter(version => not ranked[0].has(version)))
}

// The panel as a waiver sees it, without the versions that it leaves out.
fn Model.seen_by(self, accepted: Accepted) -> Model {
  Model { versions: @versions.filter(x => not accepted.left_out.has(x)), related: [], same: @same }
}

// The two match, and every other version on the panel matches both of them or neither.
fn Model.sides_with(self, row: Row, x: Version, y: Version) -> Bool {
  @matches(row, x, y)
    and @versions.all(z => z == x or z == y or @matches(row, z, x) == @matches(row, z, y))
}

fn Model.accepts(self, accepted: Accepted, row: Row) -> Bool {
  named = @seen_by(accepted).versions
  row.size <= accepted.up_to
    and named.all(x => named.all(y => @matches(row, x, y) == @matches(accepted.like, x, y)))
    and accepted.left_out.all(x => named.any(y => @sides_with(row, x, y)))
}

fn Model.status_of(self, row: Row) -> Status {
  if @is_agreed(row) { return :agreed }
  if @accepted.any(one => @accepts(one, row)) { :waived } else { :disputed }
}

// A waiver for agreement is refused, which waivers.tests covers.
fn Model.accepting(self, accepted: [Accepted]) -> Model {
  Model { ..self, accepted: accepted.filter(one => not @seen_by(one).is_agreed(one.like)) }
}

fn answer(version: Version, row: Row) -> Int { row.answers[version] }

fn is_up_to(example: Example<Version, Row, Int>, limit: Int) -> Bool { example.input.size <= limit }

fn Model.waivers(self) -> List<Waiver<Version, Row, Int>> {
  @accepted.map(one => Waiver<Version, Row, Int> {
    reason: "{one}",
    camps: @seen_by(one).camps_of(one.like),
    covers: is_up_to(_, one.up_to),
  })
}

fn check(model: Model, rows: [Row]) {
  panel = Panel.new(model.versions, model.related)
  waivers = model.waivers()
  report =
    vote.compare(panel, rows, answer, (x, y) => model.same.holds(x, y), row => row.size, waivers)
  statuses = rows.map(row => model.status_of(row))

  // A poll says how it counted each input, and ends with the same report.
  var poll = Poll.new(panel, waivers)
  for at, row in rows {
    expect poll.add(row, answer, (x, y) => model.same.holds(x, y), one => one.size) == statuses[at]
  }

  expect poll.report() == report

  all_positions = List.filled_by(rows.size, at => at)
  waived = all_positions.filter(at => statuses[at] == :waived)
  disputed = all_positions.filter(at => statuses[at] == :disputed)
  expect report.total == rows.size and report.agreed == statuses.count(status => status == :agreed)
  expect report.waived == waived.size and report.disputed == disputed.size
  for (groups, positions) in [(report.accepted, waived), (report.disputes, disputed)] {
    expect groups.map(group => group.positions)
      == positions.group_by(at => model.allies(rows[at])).values()
    for group in groups { check_group(model, rows, group) }
  }

  counts = model.accepted.map(one => ("{one}", rows.count(row => model.accepts(one, row))))
  expect report.waivers.map(waiver => (waiver.reason, waiver.match_count)) == counts
  expect report.unused_waivers() == counts.filter(pair => pair.1 == 0).map(pair => pair.0)
}

fn check_group(model: Model, rows: [Row], group: Group<Version, Row, Int>) {
  position = group.positions.sorted_by(at => rows[at].size)[0]
  row = rows[position]
  answers = Map.of(model.versions, version => (version, row.answers[version]))
  expect group.smallest == Example { position, size: row.size, input: row, answers }
  expect group.verdict == model.verdict_of(row)
  if model.overlaps(row) {
    expect group.votes.is_empty()
    expect model.allies(row) == model.versions.map(
      x => model.versions.filter(y => group.camps.any(camp => camp.has(x) and camp.has(y)))
    )
  } else {
    expect group.camps == model.camps_of(row)
    expect group.votes == model.camps_of(row).map(camp => model.votes_of(camp))
  }
}

// With so few versions and answers, the same splits keep coming up.
type OneOfFive = a | b | c | d | e
type Answer = red | green | blue
data SmallRow { answers: [Answer; 5], size: u8 }
type Related = List<(OneOfFive, OneOfFive)> where it.size <= 4

fn SmallRow.row(self) -> Row { Row { answers: @answers.map(one => Int(one)), size: @size } }

fn five_versions(related: Related, same: Equivalence) -> Model {
  Model {
    versions: [0, 1, 2, 3, 4],
    related: related.map(((x, y)) => [Int(x), Int(y)].list()),
    same,
  }
}

test "a report matches the model's" (
  small_rows: List<SmallRow>,
  related: Related,
  others: List<(SmallRow, u8)>,
  limit: u8,
  left_out: Set<OneOfFive>,
) {
  rows = small_rows.map(small => small.row())

  // Some waivers are made from the rows, so that they're likely to match.
  accepted = rows.first_items(2).map(like => Accepted { like, up_to: limit })
    + others.map(((like, up_to)) => Accepted { like: like.row(), up_to })

  partial =
    accepted.first_items(2).map(one => Accepted { ..one, left_out: left_out.map(x => Int(x)) })
  for same in Equivalence.all {
    check(five_versions(related, same).accepting(accepted + partial), rows)
  }
}

fn every_way_to_answer() -> List<Row> {
  List.filled_by(243, n => Row {
    answers: [1, 3, 9, 27, 81].map(place => n / place % 3),
    size: n * 37 % 11,
  })
}

test "every way to answer matches the model, for each shape of ancestry" {
  rows = every_way_to_answer()
  shapes: List<Related> = [
    [],
    [(:a, :d)],
    [(:a, :d), (:e, :b)],
    [(:b, :c), (:e, :c)],
    [(:b, :c), (:e, :c), (:a, :d)],
    [(:a, :b), (:d, :e), (:b, :e)],
    [(:a, :b), (:d, :e), (:c, :e), (:b, :d)],
  ]

  model = five_versions(shapes[each(0..7)], each(Equivalence.all))
  accepted = [Accepted { like: rows[1], up_to: 5 }, Accepted { like: rows[4], up_to: 255 }]
  check(model.accepting(accepted), rows)
}

test "every way to answer matches the model, whichever versions a waiver leaves out" {
  rows = every_way_to_answer()
  bits = each(1..32)
  left_out = [0, 1, 2, 3, 4].filter(version => (bits >> version) & 1 == 1)
  accepted = [4, 59, 140].map(at => Accepted { like: rows[at], up_to: 7, left_out })
  check(five_versions([], each(Equivalence.all)).accepting(accepted), rows)
}

// Every version gives the same answer, and then none, one, two or many of them stray from it.
fn random_answers(edit rng: random.Rng, count: Size) -> List<Int> {
  kinds = 2 + rng.below(count)
  var answers = List.filled(count, Int(rng.below(kinds)))
  for _ in 0..[0, 1, 2, count, 4 * count][rng.below(5)] {
    answers[rng.below(count)] = rng.below(kinds)
  }

  answers
}

// Leaves out anything from a few of the versions to most of them.
fn random_partial(edit rng: random.Rng, like: Row, up_to: Int) -> Accepted {
  count = like.answers.size
  left_out = List.filled_by(1 + rng.below(count), _ => Int(rng.below(count)))
  Accepted { like, up_to, left_out }
}

test "large panels, long families and many waivers match the model" {
  count = each(2, 3, 6, 9, 17, 20, 33)
  same = each(Equivalence.all)
  var rng = random.new(u64(count * 100 + Int(same) * 10 + each(0..3)))
  var versions = List.filled_by(count, version => version)
  rng.shuffle(edit versions)
  related = List.filled_by(
    rng.below(5),
    _ => List.filled_by(rng.below(count / 2 + 2), _ => Int(rng.below(count))),
  )

  // The rows and waivers draw on the same few answers, so that groups grow and waivers match.
  pool = List.filled_by(10, _ => Row { answers: random_answers(edit rng, count), size: 0 })
  rows = List.filled_by(20, _ => Row { ..pool[rng.below(10)], size: rng.below(7) - 3 })
  accepted = List.filled_by(rng.below(20), _ => Accepted {
    like: pool[rng.below(10)],
    up_to: rng.below(7) - 4,
  })

  check(Model { versions, related, same }.accepting(accepted), rows)

  partial = accepted.map(one => random_partial(edit rng, one.like, one.up_to))
  check(Model { versions, related, same }.accepting(partial), rows)
}

// A row's proposals are about half of the pool, whatever their sizes, and depend on the row.
fn proposals_for(row: Row, pool: [Row]) -> List<Row> {
  pool.filter(other => (other.size + other.answers[0] + row.answers.sum()) % 2 == 0)
}

fn Model.shows(self, row: Row, example: Row) -> Bool {
  @allies(row) == @allies(example) and @status_of(row) == :disputed
}

data Ending { row: Row, is_finished: Bool, tried: List<Row> }

fn Model.cut(self, row: Row, pool: [Row], tries: Int) -> Ending {
  smaller = proposals_for(row, pool).filter(other => other.size < row.size)
  tried = smaller.first_items(tries)
  at = tried.find_where(other => @shows(other, row))
    else return Ending { row, is_finished: tried.size == smaller.size, tried }

  rest = @cut(tried[at], pool, tries - at - 1)
  Ending { ..rest, tried: tried[..at + 1] + rest.tried }
}

// Returns the group as it should be cut, and adds each row that has to be run to `runs`.
fn Model.cut_group(
  self,
  group: Group<Version, Row, Int>,
  rows: [Row],
  pool: [Row],
  count: Int,
  tries: Int,
  edit runs: List<Row>,
) -> CutGroup<Version, Row, Int> {
  taken = group.positions.sorted_by(at => at != group.smallest.position).first_items(count).list()
  var endings = Map<Int, Ending>()
  for at in taken {
    runs.push(rows[at])
    if not @shows(rows[at], group.smallest.input) { continue }
    endings[at] = @cut(rows[at], pool, tries)
    runs.extend(endings[at].tried)
  }

  by_row = endings.keys().sorted().group_by(at => endings[at].row)
  findings = by_row.map((row, positions) => Finding<Version, Row, Int> {
    input: row,
    size: row.size,
    answers: Map.of(@versions, version => (version, row.answers[version])),
    positions,
    is_finished: positions.any(at => endings[at].is_finished),
  })

  CutGroup {
    camps: group.camps,
    votes: group.votes,
    verdict: group.verdict,
    findings: findings.sorted_by(finding => -finding.positions.size),
    not_reproduced: group.positions.filter(at => taken.has(at) and not endings.has(at)),
    not_taken: group.positions.count(at => not taken.has(at)),
  }
}

test "findings, and the runs that led to them, match the model's" {
  versions = each(2, 3, 5, 9)
  same = each(Equivalence.all)
  var rng = random.new(u64(versions * 1000 + Int(same) * 100 + each(0..20)))
  count = [1, 2, 5, Int.max_value()][rng.below(4)]
  tries = [0, 1, 3, 8, Int.max_value()][rng.below(5)]

  // Few kinds of answers make large groups, in which many proposals show the dispute.
  kinds = List.filled_by(4, _ => random_answers(edit rng, versions))
  pool = List.filled_by(30, _ => Row { answers: kinds[rng.below(4)], size: rng.below(12) - 3 })
  rows = List.filled_by(30, _ => pool[rng.below(30)])
  var accepted = List.filled_by(rng.below(4), _ => Accepted {
    like: pool[rng.below(30)],
    up_to: rng.below(6) - 3,
  })

  leaves_versions_out = each(false, true)
  if leaves_versions_out {
    accepted = accepted.map(one => random_partial(edit rng, one.like, one.up_to))
  }

  var order = List.filled_by(versions, version => version)
  rng.shuffle(edit order)
  model = Model { versions: order, related: [[0, versions / 2]], same }.accepting(accepted)
  waivers = model.waivers()
  report = vote.compare(
    Panel.new(order, model.related),
    rows,
    answer,
    (x, y) => same.holds(x, y),
    row => row.size,
    waivers,
  )

  // Some rows have changed by the time that they're fetched.
  var fetched = rows.map(row => if rng.below(5) == 0 { pool[rng.below(30)] } else { row })
  for group in report.disputes { fetched[group.smallest.position] = group.smallest.input }

  var calls = List<(Version, Row)>(), runs = List<Row>()
  result = vote.cut(
    report,
    run: (version, row) => {
      calls.push((version, row))
      answer(version, row)
    },
    same: (x, y) => same.holds(x, y),
    size: row => row.size,
    propose: row => vote.in_order(proposals_for(row, pool)),
    fetch: at => fetched[at],
    inputs_per_group: count,
    tries_per_input: tries,
    waivers: waivers,
  )

  expect result.groups
    == report.disputes.map(group => model.cut_group(group, fetched, pool, count, tries, edit runs))
  expect calls == runs.flat_map(row => order.map(version => (version, row)))
}

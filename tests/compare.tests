import vote { Panel, Poll }
import ./helpers { Version, strangers, with_relatives }
import ./numbers
import ./rows { answer, compare }

test "inputs are grouped by who sided with whom, whatever the answers were" {
  report = compare(strangers(), ["aab", "ccc", "aba", "zzy", "abc"])
  expect (report.total, report.agreed, report.disputed) == (5, 1, 4)
  expect report.disputes.map(group => group.positions) == [[0, 3], [2], [4]]
  expect report.disputes[0].camps == [[:legacy, :port], [:rewrite]]
  expect report.disputes[0].votes == [2, 1]
  expect report.disputes.map(group => group.verdict)
    == [:outliers([:rewrite]), :outliers([:port]), :tie]
}

test "relatives can't outvote the rewrite" {
  report = compare(with_relatives(), ["aab", "aba", "abc"])
  expect report.disputes.map(group => group.verdict) == [:tie, :outliers([:port]), :unconfirmed]
  expect report.disputes[0].votes == [1, 1]
}

test "divided families can get the majority blamed" {
  panel = Panel<Int>.new([1, 2, 3, 4, 5, 6, 7], related: [[1, 2], [3, 4], [5, 6]])
  answers = [0, 1, 0, 2, 0, 3, 1]
  report = vote.compare(panel, [0], (version, _) => answers[version - 1], (a, b) => a == b, n => n)
  group = report.disputes[0]
  expect group.camps == [[1, 3, 5], [2, 7], [4], [6]] and group.votes == [0, 1, 0, 0]
  expect group.verdict == :outliers([1, 3, 4, 5, 6])
}

test "a group's example is its smallest input, and the first of those" {
  report = compare(strangers(), ["aab...", "ccd.", "aba", "eef.", "ggh.."])
  example = report.disputes[0].smallest
  expect (example.position, example.size) == (1, 4) and example.input == "ccd."
  expect example.answers.values() == ['c', 'c', 'd'] and example.answers[:rewrite] == 'd'
}

test "no inputs make an empty report" {
  report = compare(strangers(), [])
  expect (report.total, report.agreed, report.disputed) == (0, 0, 0) and report.disputes.is_empty()
}

test "the caller's test decides what's equivalent" {
  rows: List<Text> = ["aba", "abc", "abz"]
  report = vote.compare(
    strangers(),
    rows,
    run: answer,
    same: (a, b) => (Int(a) - b).abs() <= 1,
    size: _ => 0,
  )

  expect report.agreed == 1
  expect report.disputes.map(group => group.verdict) == [:overlap, :outliers([:rewrite])]
  expect report.disputes[0].camps == [[:legacy, :port], [:port, :rewrite]]
  expect report.disputes[0].votes.is_empty()
}

test "near misses let a wild answer off" {
  answers = [10, 11, 12, 5000]
  report =
    numbers.compare([0], (version, _) => answers[Int(version)], [], strangers(4), tolerance: 1)
  group = report.disputes[0]
  expect group.verdict == :overlap and group.votes.is_empty()
  expect group.camps == [[:legacy, :port], [:port, :rewrite], [:fast]]
  expect "{report}".ends_with("\n  camp: fast = 5000")
}

test "a match that only holds one way round isn't agreement" {
  rows: List<Text> = ["aab", "baa"]
  report = vote.compare(strangers(), rows, answer, (a, b) => a <= b, _ => 0)
  expect report.disputes.map(group => group.verdict)
    == [:outliers([:rewrite]), :outliers([:legacy])]
}

test "each version runs once on each input, and may be known by a name" {
  panel = Panel<Text>.new(["old", "new"])
  var calls = List<Text>()
  report = vote.compare(
    panel,
    [1, 2],
    run: (version, n) => {
      calls.push("{version} {n}")
      n
    },
    same: (a, b) => a == b,
    size: n => n,
  )

  expect report.agreed == 2 and calls == ["old 1", "new 1", "old 2", "new 2"]
}

data Broken {}

fn fragile(version: Version, row: Text) -> u8 {
  if answer(version, row) == '!' { fail Broken {} }
  answer(version, row)
}

test "a failure stops the run, even if every version would fail" {
  rows: List<Text> = ["aaa", each("aa!", "!!!")]
  expect vote.compare(
    strangers(),
    rows,
    run: fragile,
    same: (a, b) => a == b,
    size: _ => 0,
  ) fails Broken {}
}

test "a poll carries on after a failure, without counting that input" {
  var poll = Poll<Version, Text, u8>.new(strangers())
  expect poll.add("aaa", fragile, (a, b) => a == b, _ => 0) == :agreed
  expect poll.add("ab!", fragile, (a, b) => a == b, _ => 0) fails Broken {}
  expect poll.report().total == 1
  expect poll.add("abb", fragile, (a, b) => a == b, _ => 0) == :disputed
  expect poll.report().total == 2 and poll.report().disputes[0].positions == [1]
}

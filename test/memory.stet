// Checks that cutting's memory grows with its findings, and not with the inputs that it takes. This
// is apart from large.stet because it measures the peak of the whole process. Run it by
// `stet test --scripts`, since under `stet run` that peak includes the compiler's.

import unix { Process }
import vote { Panel, Poll }

const input_count = 1000
const max_bytes = 100_000_000

data Wrong { what: Text }

fn check_peak(what: Str) {
  :ok(_, _, peak) = Process.resource_usage() else fail Wrong { what: "can't measure memory" }
  if peak >= max_bytes { fail Wrong { what: "{what} took {peak / 1_000_000} MB" } }
}

fn long_text(position: Int) -> Text { "x".repeat(900_000) + "{position}" + "y".repeat(99_990) }
fn is_wrong(version: Int, text: Text) -> Bool { version == 1 and text.size >= 900_000 }

// Every cut of a 1 MB input ends at the same 900 KB text.
fn one_large_finding() {
  var poll = Poll<Int, Text, Bool>.new(Panel.new([0, 1, 2]))
  for position in 0..input_count {
    _ = poll.add(long_text(position), is_wrong, (a, b) => a == b, text => text.size)
  }

  result = vote.cut(
    poll.report(),
    run: is_wrong,
    same: (a, b) => a == b,
    size: text => text.size,
    propose: text => vote.in_order<Text>(
      if text.size > 900_000 { ["x".repeat(900_000)] } else { [] }
    ),
    fetch: long_text,
    inputs_per_group: input_count,
    tries_per_input: 10,
  )

  found = result.groups[0].findings.map(
    finding => (finding.input, finding.positions, finding.is_finished)
  )
  if found != [("x".repeat(900_000), List.filled_by(input_count, at => Int(at)), true)] {
    fail Wrong { what: "there isn't one finished finding with every position" }
  }

  check_peak("one large finding")
}

// Inputs of one kind are cut to the same job. Its answers are `answer_size` bytes long.
data Job { kind: Int, is_cut: Bool, padding: Text, answer_size: Size }

// Where a job's megabyte is.
type Bulk = in_input | in_answers

fn Bulk.job(self, kind: Int) -> Job {
  match self {
    :in_input => Job { kind, is_cut: false, padding: "x".repeat(1_000_000), answer_size: 1 }
    :in_answers => Job { kind, is_cut: false, padding: "", answer_size: 333_333 }
  }
}

// Odd and even kinds are in different groups, and a negative one is agreed.
fn answer(version: Int, job: Job) -> Text {
  (if version == job.kind % 2 and job.kind >= 0 { "a" } else { "b" }).repeat(job.answer_size)
}

type Ending = finished | stopped | not_reproduced

// Takes 300 inputs of a megabyte each, which make no more findings than there are kinds.
fn few_findings(bulk: Bulk, kinds: Int, ending: Ending) {
  count = 300
  var poll = Poll<Int, Job, Text>.new(Panel.new([0, 1, 2]))
  for position in 0..count {
    _ = poll.add(bulk.job(position % kinds), answer, (a, b) => a == b, job => Int(not job.is_cut))
  }

  result = vote.cut(
    poll.report(),
    run: answer,
    same: (a, b) => a == b,
    size: job => Int(not job.is_cut),
    propose: job => vote.in_order([Job { ..job, is_cut: true }]),
    fetch: position => bulk.job(if ending == :not_reproduced { -1 } else { position % kinds }),
    inputs_per_group: count,
    tries_per_input: Int(ending != :stopped),
  )

  // A group's example isn't fetched, so it's always reproduced.
  what = "{bulk}, {kinds} kinds, {ending}"
  sizes = result.groups.flat_map(group => group.findings.map(finding => finding.positions.size))
  expected = if ending == :not_reproduced {
    List.filled(min(kinds, 2), Int(1))
  } else {
    List.filled(kinds, count / kinds)
  }

  if sizes != expected {
    fail Wrong { what: "{what}: the findings have {sizes} positions" }
  }

  check_peak(what)
}

// A text that's cut in place still has the room that it had, which its finding mustn't keep.
fn many_small_findings() {
  var poll = Poll<Int, Text, Int>.new(Panel.new([0, 1]))
  for position in 0..input_count {
    _ = poll.add(numbered(position), (version, _) => version, (a, b) => a == b, text => text.size)
  }

  result = vote.cut(
    poll.report(),
    run: (version, _) => version,
    same: (a, b) => a == b,
    size: text => text.size,
    propose: text => Truncation { text },
    fetch: numbered,
    inputs_per_group: input_count,
    tries_per_input: 10,
  )

  found = result.groups[0].findings.map(finding => finding.input)
  if found != List.filled_by(input_count, position => position.zero_pad(4)) {
    fail Wrong { what: "there isn't a finding for each number" }
  }

  check_peak("many small findings")
}

fn numbered(position: Int) -> Text { position.zero_pad(4) + "x".repeat(1_000_000) }

// Proposes the first four bytes of a text, once.
type Truncation { text: Text? }

Truncation is Iterator {
  fn next(edit self) -> Text? {
    var text = try @text.take()
    text.truncate(4)
    text
  }
}

fn main() {
  one_large_finding()
  for bulk in Bulk.all {
    for kinds in [1, 10] {
      for ending in Ending.all { few_findings(bulk, kinds, ending) }
    }
  }

  many_small_findings()
}

// A version's own panic is an answer. A stop that comes from outside isn't.

import sim
import tasks
import vote { Report }
import ./rows { Version, answer, strangers }

// README.md gives this way to compare versions that may panic.
fn unless_it_panics<O: Copy + Owned>(work: concurrent fn() -> O) -> O? {
  tasks.isolated(() => some(work())) catch tasks.StopReport(_) { none }
}

fn compare_guarded(
  rows: [Text],
  work: concurrent fn(Version, Text) -> u8,
) -> Report<Version, Text, u8?> {
  vote.compare(
    strangers(),
    rows,
    run: (version, row) => unless_it_panics(() => work(version, row)),
    same: (a, b) => a == b,
    size: _ => 0,
  )
}

test "a crash that's returned as an answer is put to the vote like any other" {
  sim.allow_panics(1)
  report = compare_guarded(["aa"], answer)  // The rewrite reads past the end.
  expect report.disputes[0].verdict == :outliers([:rewrite])
  expect report.disputes[0].smallest.answers[:rewrite] is none
}

// Takes a second, as if it asked a server.
fn slow_answer(version: Version, row: Text) -> u8 {
  if tasks.sleep(1s) is not :woke { panic("no reply") }
  answer(version, row)
}

test "inputs that are reached after a deadline don't pass for agreed" {
  sim.allow_panics(6)
  agreed = tasks.limit_waits(
    3500ms,
    () => compare_guarded(["abc", "abc", "abc"], slow_answer).agreed,
  ) catch _ {
    0
  }

  expect agreed == 0
}

// A version's own panic is an answer. A stop that comes from outside isn't.

import runtime
import sim
import tasks
import vote { Report }
import ../demo/panics { unless_it_panics }
import ./helpers { Version, strangers }
import ./rows { answer }

fn compare_guarded(
  rows: [Text],
  work: concurrent fn(Version, Text) -> u8,
) -> Report<Version, Text, u8?> {
  vote.compare(
    strangers(),
    rows,
    run: (version, row) => unless_it_panics(() => work(version, row)),
    same: (a, b) => a == b,
    size: _ => 0,
  )
}

test "a crash that's returned as an answer is put to the vote like any other" {
  sim.allow_panics(1)
  report = compare_guarded(["aa"], answer)  // The rewrite reads past the end.
  expect report.disputes[0].verdict == :outliers([:rewrite])
  expect report.disputes[0].smallest.answers[:rewrite] is none
}

// Takes a second, as if it asked a server.
fn slow_answer(version: Version, row: Text) -> u8 {
  if tasks.sleep(1s) is not :woke { panic("no reply") }
  answer(version, row)
}

test "inputs that are reached after a deadline don't pass for agreed" {
  sim.allow_panics(1)
  rows: List<Text> = ["abc", "abc", "abc"]
  expect tasks.limit_waits(3500ms, () => compare_guarded(rows, slow_answer)) fails NoAnswer {}
}

// What a version does when a wait of its own is interrupted.
type Reaction = panics | guesses | keeps_trying

fn Reaction.answer(self, version: Version, row: Text) -> u8 {
  while tasks.sleep(1s) is not :woke {
    if self == :panics { panic("no reply") }
    if self == :guesses { return 0 }
    sim.block_core(10ms)
  }

  answer(version, row)
}

type Interruption = deadline | cancel

fn Interruption.after<R: Owned, E>(self, delay: Duration, work: fn() -> R fails E) -> R fails E {
  match self {
    :deadline => tasks.limit_waits(delay, work)
    :cancel => tasks.cancel_when(work, () => { _ = tasks.sleep(delay) })
  }
}

test "a run gives its whole report or none, wherever and however it's interrupted" {
  sim.allow_panics(1)
  rows: List<Text> = ["aab", "aaa", "abc"]
  reaction = each(Reaction.all)

  // Each of the nine answers takes a second.
  delay = 1s * each(0..=9) + 500ms
  report = each(Interruption.all).after(
    delay,
    () => some(compare_guarded(rows, (version, row) => reaction.answer(version, row))),
  ) catch _ {
    none
  }

  expect report == if delay > 9s { some(compare_guarded(rows, answer)) } else { none }
}

test "work that the runtime gives up on, to be tried again, isn't an answer" {
  sim.allow_panics(1)  // The simulator counts giving up as one.
  row: Text = each("!aa", "a!!", "!!!")
  expect compare_guarded([row], (version, one) => {
    if answer(version, one) == '!' { runtime.abort_task(:transient("busy")) }
    answer(version, one)
  }) fails tasks.StopReport { reason: :canceled, .. }
}

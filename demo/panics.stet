// Turns a version's panic into the answer none, so that it can be put to the vote.

import tasks

pub fn unless_it_panics<O: Copy + Owned>(work: concurrent fn() -> O) -> O? {
  outcome = tasks.isolated(() => some(work())) catch tasks.StopReport { reason: :panic, .. } {
    none
  }

  // A cancel or a deadline can make every version panic alike, which would pass for agreement.
  if tasks.is_canceled() { fail NoAnswer {} }
  outcome
}

// Runs several implementations on the same inputs, and sorts their disagreements by who sided with
// whom.
//
// Throughout, V is the caller's type for a version, I for an input and O for an answer.

pub module

import ./ballot
import ./cut_refusals
import ./cut_specs
import ./cuts
import ./example as examples
import ./findings
import ./panel as panels
import ./poll as polls { is_agreed }
import ./proposals
import ./report as reports
import ./waivers as waiving

pub type Panel<V: Key + Copy + Owned> = panels.Panel<V>
pub type PanelError = panels.PanelError
pub type Verdict<V> = ballot.Verdict<V>

pub type Example<V: Key + Copy + Owned, I: Copy + Owned, O: Copy + Owned> =
  examples.Example<V, I, O>

pub type Waiver<V: Key + Copy + Owned, I: Copy + Owned, O: Copy + Owned> = waiving.Waiver<V, I, O>
pub type WaiverError = waiving.WaiverError
pub type WaiverProblem = waiving.WaiverProblem
pub type WaiverUse = reports.WaiverUse
pub type Group<V: Key + Copy + Owned, I: Copy + Owned, O: Copy + Owned> = reports.Group<V, I, O>
pub type Report<V: Key + Copy + Owned, I: Copy + Owned, O: Copy + Owned> = reports.Report<V, I, O>
pub type Poll<V: Key + Copy + Owned, I: Copy + Owned, O: Copy + Owned> = polls.Poll<V, I, O>
pub type Status = polls.Status

pub type Findings<V: Key + Copy + Owned, I: Copy + Owned, O: Copy + Owned> =
  findings.Findings<V, I, O>

pub type CutGroup<V: Key + Copy + Owned, I: Copy + Owned, O: Copy + Owned> =
  findings.CutGroup<V, I, O>

pub type Finding<V: Key + Copy + Owned, I: Copy + Owned, O: Copy + Owned> =
  findings.Finding<V, I, O>

pub type CutError = cut_refusals.CutError
pub type TextRemovals = proposals.TextRemovals
pub type ListRemovals<T: Copy + Owned> = proposals.ListRemovals<T>
pub type InOrder<I: Copy + Owned> = proposals.InOrder<I>

// Runs every version on every input. `same` says whether two answers are equivalent, and `size`
// measures an input, so that each group's example can be its smallest.
//
// If `run` fails, so does this. To compare how the versions fail, return that as an answer.
pub fn compare<V: Key + Shown + Copy + Owned, I: Copy + Owned, O: Copy + Owned, E>(
  panel: Panel<V>,
  inputs: [I],
  run: fn(V, I) -> O fails E,
  same: pure fn(O, O) -> Bool,
  size: pure fn(I) -> Int,
  waivers: [Waiver<V, I, O>] = [],
) -> Report<V, I, O> fails E | WaiverError {
  claim if succeeds { result.total == inputs.size and result.adds_up() }
  claim succeeds
    == ((every waiver in waivers { waiving.are_valid_camps(panel, waiver.camps) })
      and every input in inputs {
        every version in panel.versions { run(version, input) succeeds }
      })

  claim if succeeds {
    result.agreed == inputs.count(input => is_agreed(panel, input, run, same))
  }

  // An input that's agreed is in no group, and any other is in exactly one.
  claim if succeeds {
    every at, input in inputs {
      result.times_listed(at) == Int(not is_agreed(panel, input, run, same))
    }
  }

  claim if succeeds {
    result.waivers.size == waivers.size
      and every at, waiver in waivers { result.waivers[at].reason == waiver.reason }
  }

  claim if succeeds {
    every group in result.disputes + result.accepted { group.smallest.is_from(inputs, size) }
  }

  // No difference is let off without a waiver to show for it, and a tie blames nobody.
  claim if succeeds { result.accounts_for_waived() }
  claim if succeeds {
    every group in result.disputes + result.accepted { group.blames_only_losers() }
  }

  var poll = Poll<V, I, O>.new(panel, waivers)
  for at, input in inputs {
    invariant poll.total == at and identical(poll.panel, panel)
    invariant poll.agreed == inputs[..at].count(done => is_agreed(panel, done, run, same))
    invariant every position: Int {
      poll.waived.times_listed(position) + poll.disputed.times_listed(position)
        == Int(0 <= position < at and not is_agreed(panel, inputs[position], run, same))
    }

    invariant every kept: Example<V, I, O> {
      if poll.has_example(kept) { kept.is_from(inputs, size) }
    }

    // The poll applies the caller's waivers, with their own camps and tests.
    invariant poll.waivers.size == waivers.size
      and every index, kept in poll.waivers { kept.stands_for(waivers[index], panel) }

    _ = poll.add(input, run, same, size)
  }

  poll.report()
}

// Cuts a report's disputed inputs down to what causes each dispute. `run`, `same`, `size` and
// `waivers` are the comparison's. `propose` gives the simpler inputs to try in place of one, and
// `fetch` gives the input that was at a position.
//
// If `run`, `fetch` or an iterator of proposals fails, so does this.
pub fn cut<V: Key + Copy + Owned, I: Equal + Copy + Owned, O: Copy + Owned, P: Iterator of I, E>(
  report: Report<V, I, O>,
  run: fn(V, I) -> O fails E,
  same: pure fn(O, O) -> Bool,
  size: pure fn(I) -> Int,
  propose: fn(I) -> P,
  fetch: fn(Int) -> I fails E,
  inputs_per_group: Int,
  tries_per_input: Int,
  waivers: [Waiver<V, I, O>] = [],
) -> Findings<V, I, O> fails E | P.Failure | CutError {
  claim (fails CutError)
    == (inputs_per_group < 1
      or tries_per_input < 0
      or waivers.map(waiver => waiver.reason) != report.waivers.map(waiver => waiver.reason)
      or any waiver in waivers { cut_specs.is_refused_for(report, waiver.camps) })

  claim if succeeds {
    result.groups.size == report.disputes.size and every at, group in report.disputes {
      cut_specs.accounts_for(result.groups[at], group, inputs_per_group)
        and cut_specs.is_judged_like(result.groups[at], group)
    }
  }

  // A finding shows its group's dispute, and is never larger than an input that led to it.
  claim if succeeds {
    every at, group in report.disputes {
      every finding in result.groups[at].findings {
        cut_specs.finding_shows_dispute(finding, group, waivers, run, same, size)
          and cut_specs.is_no_larger(finding, group, fetch, size)
      }
    }
  }

  cut_refusals.check(report, waivers, inputs_per_group, tries_per_input)
  groups = report.disputes.map(group => {
    cuts.cut_group(
      group, waivers, run, same, size, propose, fetch, inputs_per_group, tries_per_input,
    )
  })

  Findings { groups }
}

// Proposes the text with one stretch removed. Longer stretches come first, and the last are the
// single characters. No character is ever split.
pub fn text_removals(text: Text) -> TextRemovals { TextRemovals.new(text) }

// Proposes the list with one stretch removed. Longer stretches come first, and the last are the
// single items.
pub fn list_removals<T: Copy + Owned>(items: List<T>) -> ListRemovals<T> { ListRemovals.new(items) }

// Proposes these inputs, for when there are few enough to build at once.
pub fn in_order<I: Copy + Owned>(take inputs: List<I>) -> InOrder<I> { InOrder.new(inputs) }

// The limits and waivers that cutting refuses before it runs anything.

import ./report { Report }
import ./waivers as waiving { Waiver }

pub type CutError = too_few_inputs | negative_tries | different_waivers

CutError is Shown {
  fn text(self) -> Text {
    match self {
      :too_few_inputs => "cutting has to take at least one input from each group"
      :negative_tries => "an input can't have fewer than zero tries"
      :different_waivers => "cutting needs the waivers that the comparison had, in the same order"
    }
  }
}

pub fn check<V: Key + Copy + Owned, I: Copy + Owned, O: Copy + Owned>(
  report: Report<V, I, O>,
  waivers: [Waiver<V, I, O>],
  inputs_per_group: Int,
  tries_per_input: Int,
) fails CutError {
  if inputs_per_group < 1 { fail CutError.too_few_inputs }
  if tries_per_input < 0 { fail CutError.negative_tries }
  if not could_have_had(report, waivers) { fail CutError.different_waivers }
}

// Whether the comparison could have had these waivers, as far as its report shows. With one left
// out, a cut could end at a difference that has already been accepted.
fn could_have_had<V: Key + Copy + Owned, I: Copy + Owned, O: Copy + Owned>(
  report: Report<V, I, O>,
  waivers: [Waiver<V, I, O>],
) -> Bool {
  if waivers.map(waiver => waiver.reason) != report.waivers.map(waiver => waiver.reason) {
    return false
  }

  // It would have refused one with a flaw. With nothing to cut, the versions aren't known.
  versions = report.disputes.first()?.versions()
  waivers.all(waiver => waiving.find_flaw(waiver.camps, versions) is none)
}

// The waivers and limits that a comparison, a poll or cutting refuses before anything runs.

import vote { CutError, Poll, WaiverError }
import ./helpers { Version, strangers }
import ./numbers { NumberWaiver, compare, cut, known, never_run, rewrite_differs_from_7 }

fn known_with(take camps: List<List<Version>>) -> NumberWaiver { NumberWaiver { ..known(), camps } }

fn comparing_says(waivers: [NumberWaiver], version_count: Size) -> Text {
  _ = compare([], never_run, waivers, strangers(version_count)) catch WaiverError(error) {
    return "{error}"
  }

  "accepted"
}

// What a panel of just legacy and port says to a waiver with these camps.
fn refusal(camps: List<List<Version>>) -> Text { comparing_says([known_with(camps)], 2) }

test refusal {
  [[:legacy], [:port]]           => "accepted"
  [[:legacy, :port], [:rewrite]] => `the waiver "known" names rewrite, which isn't on the panel`
  [[:legacy]]                    => `the waiver "known" doesn't keep any two versions apart`
  [[:legacy, :port]]             => `the waiver "known" doesn't keep any two versions apart`
}

test "a refusal names the first unfit waiver, and an unknown version before a lack of difference" {
  both = NumberWaiver { ..known(), reason: "both", camps: [[:legacy, :fast]] }
  flat = NumberWaiver { ..known(), reason: "flat", camps: [[:legacy, :port]] }
  expect comparing_says([both, flat], 3) == `the waiver "both" names fast, which isn't on the panel`
  expect comparing_says([flat, both], 3) == `the waiver "flat" doesn't keep any two versions apart`
}

fn camps_with_no_difference() -> List<List<List<Version>>> {
  [
    [[:legacy, :port]],
    [[:rewrite]],
    [],
    [[], []],
    [[:rewrite], []],
    [[:rewrite], [:rewrite]],
    [[:legacy, :port], [:port, :fast], [:fast, :legacy]],
  ]
}

test "a waiver that keeps no two of its versions apart is refused before anything runs" {
  panel = strangers(4)
  for camps in camps_with_no_difference() {
    waivers = [known_with(camps)]
    expect compare([1], never_run, waivers, panel) fails WaiverError { problem: :no_difference, .. }
    expect Poll.new(panel, waivers) fails WaiverError { problem: :no_difference, .. }
  }
}

test "a waiver that names an unknown version is refused before anything runs" {
  waivers = [known_with([[:legacy], [:fast]])]
  expect compare([1], never_run, waivers) fails WaiverError {
    problem: :unknown_version("fast"),
    ..,
  }

  expect Poll.new(strangers(), waivers) fails WaiverError { problem: :unknown_version("fast"), .. }
}

test "cutting refuses bad limits and the wrong waivers before anything runs" {
  inputs = [40].first_items(each(0, 1))
  report = compare(inputs, rewrite_differs_from_7, [known()])
  renamed = NumberWaiver { ..known(), reason: "new" }
  expect cut(report, inputs, never_run, [known()], count: each(0, -1)) fails :too_few_inputs
  expect cut(report, inputs, never_run, [known()], tries: -1) fails :negative_tries
  expect cut(report, inputs, never_run) fails :different_waivers
  expect cut(report, inputs, never_run, [renamed]) fails :different_waivers
}

// What cutting says to these limits, when it's also given the waivers the wrong way round.
fn cutting_says(count: Int, tries: Int) -> Text {
  other = NumberWaiver { ..known(), reason: "other" }
  report = compare([40], rewrite_differs_from_7, [known(), other])
  _ = cut(report, [40], never_run, [other, known()], count, tries) catch CutError(error) {
    return "{error}"
  }

  "accepted"
}

test cutting_says {
  0, -1   => "cutting has to take at least one input from each group"
  1, -1   => "an input can't have fewer than zero tries"
  1, 1000 => "cutting needs the waivers that the comparison had, in the same order"
}

test "cutting refuses a waiver that keeps no two versions apart, even under the right reason" {
  inputs = [40].first_items(each(0, 1))
  report = compare(inputs, rewrite_differs_from_7, [known()], strangers(4))
  for camps in camps_with_no_difference() {
    expect cut(report, inputs, never_run, [known_with(camps)]) fails :different_waivers
  }
}

test "cutting refuses a waiver that names an unknown version, even under the right reason" {
  report = compare([40], rewrite_differs_from_7, [known()])
  waiver = known_with([[:legacy, :port], [:rewrite, :fast]])
  expect cut(report, [40], never_run, [waiver]) fails :different_waivers
}

test "cutting only notices an unknown version if there's a dispute to cut" {
  waivers = [known_with([[:legacy], [:fast]])]
  undisputed = compare([3, 8], rewrite_differs_from_7, [known()])
  expect "{cut(undisputed, [3, 8], never_run, waivers, count: 1)}"
    == "0 disputed groups: 0 findings"

  disputed = compare([3, 8, 40], rewrite_differs_from_7, [known()])
  expect cut(disputed, [3, 8, 40], never_run, waivers, count: 1) fails :different_waivers
}

// Nothing has a limit, so the last version, relative, camp or waiver counts as much as the first.

import vote { Example, Panel, Report, Waiver }

fn numbers(count: Size) -> List<Int> { List.filled_by(count, number => number) }

// Each input is the number of the one version that gets it wrong.
fn one_strays(
  panel: Panel<Int>,
  inputs: [Int],
  waivers: [Waiver<Int, Int, Bool>] = [],
) -> Report<Int, Int, Bool> {
  vote.compare(panel, inputs, (version, n) => version == n, (a, b) => a == b, _ => 0, waivers)
}

test "each of 70 versions is blamed when it alone differs" {
  report = one_strays(Panel.new(numbers(70)), numbers(70))
  expect report.agreed == 0 and report.disputes.size == 70
  for at, group in report.disputes {
    expect group.verdict == :outliers([at]) and group.votes.sorted() == [1, 69]
  }
}

test "a family of any size has one vote, whether it's declared as a list or as a chain" {
  count = each(4, 17, 70)
  as_list: List<List<Int>> = [numbers(count)]
  as_chain = numbers(count - 1).map(version => [version, version + 1].list())
  for related in [as_list, as_chain] {
    group = one_strays(Panel.new(numbers(count + 1), related), [count]).disputes[0]
    expect group.votes == [1, 1] and group.verdict == :tie
  }
}

test "the last of many camps can win" {
  loners = each(3, 16, 70)
  panel = Panel.new(numbers(loners + 2))
  report = vote.compare(panel, [loners], (version, n) => min(version, n), (a, b) => a == b, _ => 0)
  expect report.disputes[0].votes == List.filled(loners, 1) + [2]
  expect report.disputes[0].verdict == :outliers(numbers(loners))
}

fn is_at(example: Example<Int, Int, Bool>, position: Int) -> Bool { example.position == position }

test "each of 300 waivers is either applied or reported as unused" {
  waivers = numbers(300).map(position => Waiver<Int, Int, Bool> {
    reason: "{position}",
    camps: [[0], [1]],
    covers: is_at(_, position),
  })

  report = one_strays(Panel.new(numbers(2)), List.filled(299, 1), waivers)
  expect report.waived == 299 and report.unused_waivers() == ["299"]
}

test "a printed report leaves out no group or waiver" {
  waivers = numbers(60).map(stray => Waiver<Int, Int, Bool> {
    reason: "stray {stray}",
    camps: [[stray], numbers(60).filter(version => version != stray)],
    covers: is_at(_, stray),
  })

  // The first 30 come at the positions that their waivers cover, and the rest don't.
  lines = "{one_strays(Panel.new(numbers(60)), numbers(30) + numbers(30), waivers)}".lines()
    .map(line => Text(line))
  expect lines.filter(line => not line.is_empty() and not line.starts_with(" "))
    == [Text("60 inputs: 0 agreed, 30 waived, 30 disputed")]
      + numbers(30).map(stray => "Disputed on 1 input: the likely outlier is {stray}")
      + List.filled(30, Text("Waived on 1 input"))
      + numbers(30).map(stray => "Waiver used on 1 input: stray {stray}")
      + numbers(30).map(stray => "Unused waiver: stray {30 + stray}")
}

test "a printed group leaves out no camp, member or outlier" {
  panel = Panel.new(numbers(60))
  report = vote.compare(panel, [30], (version, n) => min(version, n), (a, b) => a == b, _ => 0)
  losers = numbers(30).map(version => "{version}")
  winners = numbers(30).map(version => "{30 + version} = 30")
  expect "{report}" == """
    1 input: 0 agreed, 0 waived, 1 disputed

    Disputed on 1 input: the likely outliers are {losers.join(", ")}
      smallest: 30 (position 0)
      {losers.map(version => "1 vote: {version} = {version}").join("\n  ")}
      30 votes: {winners.join(", ")}
    """
}

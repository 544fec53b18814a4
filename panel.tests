type Version = a | b | c | d | e

fn families(related: [List<Version>]) -> List<List<Version>> {
  panel = Panel.new(Version.all, related)
  panel.versions.group_by(version => panel.families[Int(version)]).values()
}

test "versions are unrelated unless they're declared to be" {
  expect families([]) == [[:a], [:b], [:c], [:d], [:e]]
  expect families([[], [:b], [:c, :c]]) == [[:a], [:b], [:c], [:d], [:e]]
  expect families([[:d, :b]]) == [[:a], [:b, :d], [:c], [:e]]
}

test "declarations that have a version in common make one family" {
  expect families([[:a, :b], [:c, :d]]) == [[:a, :b], [:c, :d], [:e]]
  expect families([[:a, :b], [:c, :d], [:b, :d]]) == [[:a, :b, :c, :d], [:e]]
  expect families([[:e, :c, :a], [:b, :a]]) == [[:a, :b, :c, :e], [:d]]
}

test "a panel with a mistake in it is refused" {
  expect Panel<Text>.new([]) fails :too_few_versions
  expect Panel<Text>.new(["old"]) fails :too_few_versions
  expect Panel<Text>.new(["old", "new", "old"]) fails :repeated_version("old")
  expect Panel<Text>.new(["old", "new"], related: [["old", "nwe"]]) fails :unknown_version("nwe")
}

test "a refusal says what's wrong" {
  expect "{PanelError.too_few_versions}" == "a panel needs at least two versions"
  expect "{PanelError.repeated_version("a")}" == "a is on the panel twice"
  expect "{PanelError.unknown_version("b")}" == "b is listed as a relative, but isn't on the panel"
}

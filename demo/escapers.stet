// Cuts the disputes among three text escapers down to the two bugs that cause them.

import vote { Panel }

type Version = legacy | port | rewrite

fn escape(version: Version, line: Text) -> Text {
  match version {
    :legacy | :rewrite => line.replace("&", "&amp;").replace("]]>", "]]&gt;")
    :port => line.replace("&", "&amp")
  }
}

fn main() {
  lines: List<Text> = ["a[b[0]]> 1", "plain", "rock & roll", "R&D", "this & that"]
  report = vote.compare(Panel.new(Version.all), lines, escape, (a, b) => a == b, line => line.size)
  findings = vote.cut(
    report,
    run: escape,
    same: (a, b) => a == b,
    size: line => line.size,
    propose: vote.text_removals,
    fetch: position => lines[position],
    inputs_per_group: 3,
    tries_per_input: 1000,
  )

  Console.print("{findings}")
}

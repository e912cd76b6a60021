// Reads a printed report back, for the tests.

const warnings_heading = "Check before relying on this"

pub data Section { heading: Text, lines: List<Text> }

pub fn sections(report: Str) -> List<Section> {
  report.split_text("\n\n").map(text => {
    lines = text.lines().map(line => Text(line))
    Section { heading: lines[0], lines: lines[1..] }
  })
}

// The report has to have just one section with this heading.
pub fn lines_under(report: Str, heading: Str) -> List<Text> {
  found = sections(report).filter(section => section.heading == heading)
  expect found.size == 1
  found[0].lines
}

pub fn unpadded(line: Str) -> Text { line.words().list().join(" ") }

// If there are any, they have to come straight after the summary.
pub fn warnings(report: Str) -> List<Text> {
  if not report.contains(warnings_heading) { return [] }

  second = sections(report)[1]
  expect second.heading == warnings_heading and not second.lines.is_empty()
  expect report.count(warnings_heading) == 1
  second.lines
}

pub fn without_warnings(report: Str) -> Text {
  report.replace("\n{warnings_heading}\n{warnings(report).join("\n")}\n", "")
}

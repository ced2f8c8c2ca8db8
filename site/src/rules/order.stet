// The order as it leaves the page, in a message or a spreadsheet.
import csv
import ./frames { FrameSet }
import ./loose_ends { LooseEnd }
import ./notation
import ./report { Report }

pub fn as_message(report: Report) -> Text {
  var lines: List<Text> = [
    "Frames to order for {report.shot.name} ({notation.write_run(report.shot.range())})",
  ]
  for source in report.sources {
    if source.missing.is_empty() { continue }
    count = source.missing.count().with_noun("frame", "frames")
    lines.push("{source.name}: {notation.write(source.missing)} ({count})")
  }

  for end in report.loose_ends { lines.push("Incomplete: {describe(end)}") }
  lines.join("\n")
}

pub fn as_csv(report: Report) -> Text {
  var out = csv.Writer.for_people(',')
  out.write_row(["Source", "Needed", "On hand", "To order", "Frames to order"])
  for source in report.sources {
    lists = [source.needed, source.on_hand, source.missing].map(set => for_cell(set))
    out.write_row([source.name] + lists + ["{source.missing.count()}"])
  }

  for end in report.loose_ends {
    out.write_row(["Incomplete: {describe(end)}", "", "", "", ""])
  }

  out.take_text()
}

// Without a word in front, a spreadsheet would take "1-12" for a date.
fn for_cell(set: FrameSet) -> Text {
  if set.is_empty() { "" } else { "frames {notation.write(set)}" }
}

pub fn describe(end: LooseEnd) -> Text {
  frames = notation.write_briefly(end.frames, 4)
  "{end.name} needs input {end.socket.input.label} for {frames}, but nothing is wired to it."
}
